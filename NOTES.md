# Notes

## Open questions
None.

## What must always hold
1. No clip plays over dialogue, or over another clip.
2. No clip plays before the event that it could spoil, or after it has stopped making sense.
3. Each description plays at most once, and in story order.
4. No other selection that fits today's pauses is worth more than the one we're given.
5. If I cut an omitted description to the length that I was told, it gets in.
6. An issued list is the best fit of the play as it really stood at one moment, and neither it nor
   its audio ever changes by a byte, even when an event moves, a duration is corrected or newer
   lists have more fields. The one exception is that the first build's lists keep the nulls that
   they've since gained.
7. Only a play's crew can see it, and each of them can change only what their job calls for.
8. With a join code set, nobody gets an account without it.
9. No uncompressed WAV is accepted whose audio, as README.md measures it, runs a millisecond or more
   past its stated duration, and no correction changes its duration to one that short. That goes for
   a crashed recorder's WAV too, whatever its samples are.
10. A tied description plays only inside its window, by the event times that were uploaded with the
    pauses that it's fitted to, and never if one of its events has no time.
11. If every moment is tied, and every pause and event moves by the same amount, the same recordings
    play, moved by that amount, with the same advice.
12. A correction changes that one duration and nothing else. The audio, its type, its measured
    length, the other recording and the description's details stay as they were.
13. A tied moment becomes fixed only when a revision sends null for its event.
14. An upload replaces a take at most once for its key, wherever the server stops, and never if it
    gets a 4xx.

## Other rules
- A clip must have ended by its description's latest moment.
- A moment that isn't tied to an event is a fixed time, which doesn't move with the pauses.
- A tied moment counts from its event, which needn't have a time yet. Only a tied `latest_ms` may be
  negative. It has to be above `earliest_ms` only if both are fixed or both name the same event.
- Revising a description replaces all of its details. `events_needed` comes after every other
  refusal, so one whose numbers would be wrong for a fixed moment gets 400 if it leaves out the
  event.
- A window is shown, ordered and judged empty as it is, even outside the 24 hours. So one that's
  wholly past them is omitted as `no_room`, and not as `empty_window`.
- A selection's value is the sum of its descriptions' importance, whichever recordings play. Long
  recordings use the room that's left, so no description is dropped to make way for one.
- Story order is by position. A tie goes to the window with the earlier `earliest_ms`, with null
  windows last, and then to the older description.
- Of two selections with the same value, the one that has the first description on which they differ
  wins, whichever would leave more room for long recordings.
- Long recordings are handed out from the most important description down, and in story order among
  equals, as long as all of the selection still fits.
- Each clip starts as early as it can. It may start on the millisecond that dialogue or another clip
  ends, so any margin has to be in the pauses or the recordings.
- Pauses may be sent in any order. If two overlap, the whole upload is refused.
- An upload replaces the pauses and the events together, or neither. It may leave out `events` only
  if the play has none, and `"events":null` counts as leaving them out.
- Events may share a time or fall in dialogue, but no two share a name. One that has no time never
  stops a list from being issued.
- Pauses that touch are one silence. A clip may play across them, and the selection and the advice
  count the whole run. They're still stored and listed as they were sent.
- One recording is enough, and the long one needn't be the longer. A description with none is
  omitted, and is still told how long it may be.
- RF64, BW64 and big-endian RIFX files are WAVs too. Only a WAV's first format and first `data`
  chunk count. If its block size disagrees with its channels and bits, those decide, except that 17
  to 24 bits may be stored in 4 bytes. A header with 0 for any of those, or for its rate, can't be
  read.
- A correction never takes an uncompressed WAV below its measured length, even if that take shows
  no `measured_ms`.
- A correction applies to the take that's there when it's saved, and is measured against that one,
  even if it was uploaded a moment before.
- A WAV that was stored before uploads were measured may be longer than stated. Sending its present
  duration gets 204, since that changes nothing, but any other has to cover all of its audio.
- A download has its upload's type if that was WAV, AIFF, FLAC, MP3, M4A or Ogg. Any other is sent
  as plain bytes, with no extension.
- Issuing a performance's list a second time gets 409 `already_issued`. A corrected list needs a new
  name. A list may have no cues.
- An edit is never a reason to refuse a list, whose moment is between its request and its reply. An
  edit may wait for its own play's list, but isn't lost.
- An issued list is never deleted, and so neither is a play that has one.
- A write that's repeated with the same `Idempotency-Key` header isn't done twice. It gets the first
  reply, or 409 `already_done` if that was too large to keep or the caller has since left any crew.
  A key is kept for a day. An upload waits for an earlier one with its key to end.
- If the server stopped before it could answer an upload, a repeat gets 204, and saves it only if it
  wasn't saved. The key's day may then begin again.
- If another kind of write takes an upload's key while its audio is arriving, neither is refused for
  it, and each can be repeated without being done again.
- An owner appoints a member by id, without asking them, and the member may leave. Each has one role
  in a play. Accounts can't be deleted.
- An owner can't leave or be replaced, and there's no password reset.
- If `JOIN_CODE` is set and isn't empty, joining without that exact text gets 403 `bad_join_code`,
  whether or not the name is taken. The code is never logged or sent back. Logging in needs no code.
- To anyone outside its crew, a play gets 404.
- A performance lasts at most 24 hours, a recording is at most 100 MiB, and a title or a label has at
  most 200 characters. A member may own 200 plays. A play may have 200 people, 1,000 descriptions,
  10,000 pauses, 2,000 events, 2,000 lists and 8 GiB of audio in 100,000 recordings, which include
  the old takes in its issued lists.
