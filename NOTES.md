# Notes

## Open questions
None.

## What must always hold
1. No clip plays over dialogue, or over another clip.
2. No clip plays before the event that it could spoil, or after it has stopped making sense. So it
   starts and ends inside its window, by the event times that were uploaded with the pauses that
   it's fitted to, and never plays if one of its events has no time.
3. Each description plays at most once, and in story order.
4. No other selection that fits today's pauses is worth more than the one we're given.
5. If I cut an omitted description to the length that I was told, it gets in.
6. An issued list is the best fit of the play as it really stood at one moment, and neither it nor
   its audio ever changes by a byte. The one exception is that the first build's lists keep the
   nulls that they've since gained.
7. Only a play's crew can see it, and each of them can change only what their job calls for.
8. With a join code set, nobody gets an account without it.
9. No uncompressed WAV is accepted whose audio, as README.md measures it, runs a millisecond or more
   past its stated duration, and no correction changes its duration to one that short. That goes for
   a crashed recorder's WAV, whatever its samples are, and for correcting a take that shows no
   `measured_ms`.
10. If every moment is tied, and every pause and event moves by the same amount, the same recordings
    play, moved by that amount, with the same advice.
11. A correction changes that one duration and nothing else.
12. A tied moment becomes fixed only when a revision sends null for its event.
13. An upload replaces a take at most once for its key, wherever the server stops, and never if it
    gets a 4xx.

## Other rules

### Descriptions and events
- A label or a title can't be empty, and a position may be negative.
- Only a tied `latest_ms` may be negative. It has to be above `earliest_ms` only if both are fixed
  or both name the same event.
- A revision's `events_needed` comes after every other refusal, so one whose numbers would be wrong
  for a fixed moment gets 400 if it leaves out the event.
- A window is shown, ordered and judged empty as it is, even outside the 24 hours. So one that's
  wholly past them is omitted as `no_room`, and not as `empty_window`.
- In an upload of pauses, `"events":null` counts as leaving the events out.
- Events may share a time or fall in dialogue. A moment may be tied to one that has no time yet,
  and that never stops a list from being issued.

### Fitting
- Of two descriptions with the same position and the same start of window, the older comes first.
- Of two selections with the same value, the one that has the first description on which they differ
  wins, whichever would leave more room for long recordings.
- No description is dropped to make way for a long recording. Those only use the room that's left.
- A clip may start on the millisecond that dialogue or another clip ends, so any margin has to be in
  the pauses or the recordings.
- One recording is enough, and the long one needn't be the longer. A description with none is still
  told how long it may be.
- Issuing a performance's list a second time gets 409 `already_issued`, so a corrected list needs a
  new name. A list may have no cues.

### Audio
- RF64, BW64 and big-endian RIFX files are WAVs too. Only a WAV's first format and first `data`
  chunk count. If its block size disagrees with its channels and bits, those decide, except that 17
  to 24 bits may be stored in 4 bytes. A header with 0 for any of those, or for its rate, can't be
  read.
- A correction applies to the take that's there when it's saved, and is measured against that one,
  even if it was uploaded a moment before.
- A download has its upload's type if that was WAV, AIFF, FLAC, MP3, M4A or Ogg. Any other is sent
  as plain bytes, with no extension.

### Idempotency keys
- A repeat gets the first reply, or 409 `already_done` if that was too large to keep or the caller
  has since left any crew.
- An upload waits for an earlier one with its key to end.
- If the server stopped before it could answer an upload, a repeat gets 204, and saves it only if it
  wasn't saved. The key's day may then begin again.
- If another kind of write takes an upload's key while its audio is arriving, neither is refused for
  it, and each can be repeated without being done again.

### Accounts and crews
- `bad_join_code` is the answer whether or not the name is taken. Logging in needs no code.
- Each member has one role in a play, and a play has one owner.
- To anyone outside its crew, a play gets 404.
