# Description Clips Between Lines

An HTTP service that fits a play's audio description into the pauses in its dialogue.
