// Makes a play's edits wait while its list is being issued, so that they can't overtake the fit
// again and again. An edit holds nothing once it has waited, so edits don't wait for each other,
// and a slow upload can't hold up a list.
import error
import server/http { SignedIn }
import server/slots
import ./access
import ./state { database }

// Runs `issue` while the play's edits wait. Those that had already waited may still be saved.
pub fn hold_edits<T: Owned>(
  caller: SignedIn<Text>,
  play: Str,
  issue: fn() -> T fails error.Error,
) -> T {
  // Someone who will be refused mustn't be able to hold up the crew.
  if not access.may_issue(database.state(), caller, play) { return issue() }

  // Lists have a line of their own, so that an edit doesn't wait for all that have been asked for.
  take_turn("lists {play}", () => take_turn("edits {play}", issue))
}

// Call this just before a change to the play's pauses, events, descriptions or recordings.
pub fn wait_for_list(caller: SignedIn<Text>, play: Str) {
  // A wait would tell an outsider that there's such a play.
  if access.is_on_crew(database.state(), caller, play) {
    take_turn("edits {play}", () => {})
  }
}

// Runs `f` after the earlier calls that have the same key.
pub fn take_turn<T>(key: Str, f: fn() -> T fails error.Error) -> T {
  slots.run_when_free(key, () => 1, forever, f)
    else fail error.new(503, "The request ran out of time, or was canceled, before its turn.")
}
