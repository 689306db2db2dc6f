# Notes

## Open questions
- **Is a description's latest moment when it must start, or when it must end?** Here it must have
  ended, so all of the clip plays while it makes sense.
- **What is a long recording worth beside a short one?** Here a selection's value is the sum of its
  descriptions' importance, whichever recordings play. Long recordings only use the room that's left
  over, so no description is dropped to make way for one.
- **Should a duration be measured from the audio?** Here the describer's word is taken, and the
  audio is never decoded. A recording that's longer than its describer said can run into dialogue.
- **May an issued list ever be deleted?** Here it can't, so neither can a play that has one.

## What must always hold
1. No clip plays over dialogue, or over another clip.
2. No clip plays before the event that it could spoil, or after it has stopped making sense.
3. Each description plays at most once, and in story order.
4. No other selection that fits today's pauses is worth more than the one we're given.
5. If I cut an omitted description to the length that I was told, it gets in.
6. A list that was issued for a performance never changes, and nor does the audio that it links to.
7. Only a play's crew can see it, and each of them can change only what their job calls for.
