# Notes

## Open questions
- **Is a description's latest moment when it must start, or when it must end?** Here it must have
  ended, so all of the clip plays while it makes sense.
- **What is a long recording worth beside a short one?** Here a selection's value is the sum of its
  descriptions' importance, whichever recordings play. Long recordings only use the room that's left
  over, so no description is dropped to make way for one.
- **Should a duration be measured from the audio?** Here the describer's word is taken, and the
  audio is never decoded. A recording that's longer than its describer said can run into dialogue:
  a 6 s WAV that's sent as 900 ms is given a 1 s pause.
- **Should a description's moments move when the pauses do?** Here they're fixed times, which only a
  describer or the owner can revise. If a scene now runs late, and just the pauses are sent again, a
  clip can play before its event. The alternative is to time each from a cue that's measured too.
- **Are two pauses that touch one pause?** Here they're two, and a clip plays within one. So a
  1.5 s clip is omitted from pauses of 0 to 1 s and 1 to 2 s, though nobody speaks in them.
- **Should strangers be able to sign up?** Here they can, and nothing limits what all accounts store
  together. One play's lists can take 2 GB of disk, from a few minutes of small requests, and many
  tiny recordings can fill memory. Either would stop everyone's writes, and whoever runs the server
  has no way to remove a play. The alternative is to sign up by invitation.
- **May an issued list ever be deleted?** Here it can't, so neither can a play that has one. A play
  that has used its 2,000 lists, or whose lists hold its 8 GiB, has to be set up again as a new one.
- **Should an edit hold up a list?** Here, if the play changes while its list is being fitted,
  nothing is issued, and the caller gets 409 `play_changed`. A batch of uploads to a large play can
  cause that on most tries. The alternative is to issue the play as it stood when it was asked for.
- **What if a play's owner leaves the company, or loses their password?** Here the owner can't leave
  or be replaced, and there's no password reset, so nobody could change that play's crew again.

## What must always hold
1. No clip plays over dialogue, or over another clip.
2. No clip plays before the event that it could spoil, or after it has stopped making sense.
3. Each description plays at most once, and in story order.
4. No other selection that fits today's pauses is worth more than the one we're given.
5. If I cut an omitted description to the length that I was told, it gets in.
6. A list that was issued for a performance never changes, and nor does the audio that it links to.
7. Only a play's crew can see it, and each of them can change only what their job calls for.

## Other rules
- Story order is by position. A tie goes to the earlier `earliest_ms`, and then to the older
  description.
- Of two selections with the same value, the one that has the first description on which they differ
  wins, whichever would leave more room for long recordings.
- Long recordings are handed out from the most important description down, and in story order among
  equals, as long as all of the selection still fits.
- Each clip starts as early as it can. It may start on the millisecond that dialogue or another clip
  ends, so any margin has to be in the pauses or the recordings.
- Pauses may be sent in any order. If two overlap, the whole upload is refused.
- One recording is enough, and the long one needn't be the longer. A description with none is
  omitted, and is still told how long it may be.
- A download has its upload's type if that was WAV, AIFF, FLAC, MP3, M4A or Ogg. Any other is sent
  as plain bytes, with no extension.
- Issuing a performance's list a second time gets 409 `already_issued`. A corrected list needs a new
  name. A list may have no cues.
- A write that's repeated with the same `Idempotency-Key` header isn't done twice. It gets the first
  reply, or 409 `already_done` if that was too large to keep or the caller has since left any crew.
- An owner appoints a member by id, without asking them, and the member may leave. Each has one role
  in a play. Accounts can't be deleted.
- To anyone outside its crew, a play gets 404.
- A performance lasts at most 24 hours, a recording is at most 100 MiB, and a title or a label has at
  most 200 characters. A member may own 200 plays. A play may have 200 people, 1,000 descriptions,
  10,000 pauses, 2,000 lists and 8 GiB of audio in 100,000 recordings, which include the old takes
  in its issued lists.
