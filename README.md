# Description Clips Between Lines

An HTTP service that fits a play's audio description into the pauses in its dialogue. Describers
upload a long and a short recording of each description, and the stage manager uploads the pauses
and the times of stage events. The service picks the most valuable selection that fits, says how
short each omitted description would have to be, and issues the operator a fixed download list for
each performance.

## Running it

    stet build
    tmp/main

It listens on `HOST` and `PORT` (127.0.0.1:8080), and keeps its data in `DATA` (data/). Set `HOSTS`
to the names that it's reached by.

**Set `JOIN_CODE` on any server that strangers can reach,** or they can sign up and fill it.
`POST /join` then needs that exact text in a `Join-Code` header, or it gets 403 `bad_join_code`.
Wrong guesses aren't limited, so choose a long, random code, with no space at either end.

Pauses, events, descriptions, lists and audio stay on disk, where it also keeps up to 350 MB in
reserve. Memory holds the accounts, the crews and about 400 bytes for each recording.

**Give it 2 GB of memory if its plays may be near the limits.** That's the machine's, or
`STET_MEMORY`. With 512 MB, 16 people reading the largest play's plan can get its lists refused with
500, and so they can with 1 GB. With 2 GB, on 4 cores, every one of those reads and lists succeeded.
More readers at once may need more.

An older build's data opens as it is. If it's from before there were stage events, it has fixed
moments and no events. Back it up first, since going back to an older build takes the backup.

This fits one description into one pause. It needs two recordings, long.wav of up to 6 s and
short.wav of up to 2.5 s.

```sh
S=http://127.0.0.1:8080
field() { sed "s/.*\"$1\":\"\([^\"]*\)\".*/\1/"; }
TOKEN=$(curl -s $S/join --json '{"name":"ann","password":"a long password"}' | field token)
api() { curl -s -H "Authorization: Bearer $TOKEN" "$@"; }

PLAY=$S/plays/$(api $S/plays --json '{"title":"Hamlet"}' | field id)
GHOST=$PLAY/descriptions/$(api $PLAY/descriptions --json '{"label":"The ghost appears",
  "position":10,"importance":9,"earliest_ms":61000,"latest_ms":90000}' | field id)
api -T long.wav -H 'Content-Type: audio/wav' "$GHOST/long?duration_ms=6000"
api -T short.wav -H 'Content-Type: audio/wav' "$GHOST/short?duration_ms=2500"
api -X PUT $PLAY/pauses --json '{"pauses":[{"start_ms":60000,"end_ms":63000}]}'
api $PLAY/plan  # The ghost is omitted, and would fit in 2000 ms.

api -X PUT $PLAY/pauses --json '{"pauses":[{"start_ms":60000,"end_ms":65000}]}'
api $PLAY/performances --json '{"name":"opening"}'  # The short recording plays at 61000 ms.
api -OJ $PLAY/performances/opening/cues/1           # This saves opening-0001.wav.
```

Those moments are fixed times. Tie them to a stage event, and the ghost follows a second rehearsal
with nothing retyped.

```sh
api -X PUT $GHOST --json '{"label":"The ghost appears","position":10,"importance":9,
  "earliest_event":"ghost-enters","earliest_ms":500,"latest_event":"ghost-enters","latest_ms":10000}'
api -X PUT $PLAY/pauses --json '{"pauses":[{"start_ms":60000,"end_ms":65000}],
  "events":[{"name":"ghost-enters","at_ms":61000}]}'
api $PLAY/plan  # It plays at 61500 ms, which is 500 ms after ghost-enters.

api -X PUT $PLAY/pauses --json '{"pauses":[{"start_ms":60000,"end_ms":65000},
  {"start_ms":93000,"end_ms":96000}],"events":[{"name":"ghost-enters","at_ms":91000}]}'
api $PLAY/plan                  # It plays at 93000 ms, which is 2000 ms after ghost-enters.
api $PLAY/performances/opening  # This is as it was.
```

A duration that was mistyped is corrected without the audio.

```sh
api -T short.wav -H 'Content-Type: audio/wav' "$GHOST/short?duration_ms=25000"
api $PLAY/plan  # The ghost is omitted.
api -X PUT $GHOST/short/duration --json '{"duration_ms":2500}'
api $PLAY/plan  # It plays from 93000 to 95500 ms again.
```

## The API

Times are milliseconds from the start of the performance. `POST /join` and `/login` take a `name`
and a `password`, and return the member's `id` and a bearer `token`, which `POST /logout` ends.
`POST /plays` takes a `title` and makes the caller the play's owner, and `GET /plays` lists the
caller's plays (pass `next` as `?from=` for more).

The rest is under `/plays/:play`. All of the crew may read everything, and the owner may do every job.

| Path | Methods | Who changes it | What's sent |
|-|-|-|-|
| (the play and its crew) | GET, DELETE | owner | |
| `/crew/:member_id` | PUT, DELETE | owner, or a member who's leaving | `role`: `describer`, `stage_manager` or `operator` |
| `/pauses` | GET, PUT | stage manager | all of the `pauses`, each with `start_ms` and `end_ms`, and all of the `events`, each with a `name` and `at_ms` |
| `/descriptions` | GET, POST | describer | `label`, `position` in the story, `importance` from 1 to 10, `earliest_ms`, `latest_ms`, and optionally `earliest_event` and `latest_event` |
| `/descriptions/:id` | PUT, DELETE | describer | the same |
| `/descriptions/:id/long` or `/short` | GET, PUT, DELETE | describer | the audio, with `?duration_ms=` |
| `/descriptions/:id/long/duration` or `/short/duration` | PUT | describer | `duration_ms`, from 1 to 86,400,000 |
| `/plan` | GET | | |
| `/performances` | GET, POST | operator or stage manager | a `name` of lower-case letters, digits and hyphens |
| `/performances/:name` | GET | nobody | |
| `/performances/:name/cues/:number` | GET | nobody | |

**Events** are named as performances are, and are listed by time and then name. A name that's sent
twice gets 400 `duplicate_event`. Leaving out `events` gets 409 `events_needed` if the play has any,
and `[]` clears them.

A description's `earliest_ms` counts from its `earliest_event`, and its `latest_ms` from its
`latest_event`. A moment whose event is null is a fixed time. A tied `latest_ms` may be
as low as -86,400,000, so that a clip ends before its event. Each description is shown with both
event fields and a `window`, which is what's fitted. That has its `earliest_ms` and `latest_ms` as
times in the performance by today's events, or is null if either event has no time.

An event may be left out of a new description, or for a moment that's already fixed, and then counts
as null. A revision that leaves it out for a tied moment gets 409 `events_needed`, whose message
names the field, and changes nothing. Send the event's name to keep the tie, or null to untie it.

An upload that's an uncompressed WAV (integer or floating-point samples) is measured, whatever its
content type. Its length is the frames that it really has over its sample rate, rounded down to a
millisecond. A `duration_ms` below that gets 400 `longer_than_stated`, and any earlier take stays.
One at or above it is used as given. **Everything else is taken at the describer's word,** and can
play over dialogue if that's wrong: other formats, a compressed WAV, a WAV whose header can't be
read, and recordings that were stored before uploads were measured.

**To tell which takes to time by hand,** look at `measured_ms`, which a description's `long` and
`short` have beside their `duration_ms`, `bytes` and `sha256`. It's the length that was measured
when that take was uploaded. It's null if the take was taken on trust, or was stored before there
was such a field. A correction leaves it as it is, the fit goes by `duration_ms`, and plans and
lists don't show it.

A WAV is measured only as far as the audio's size in its header. What follows counts as metadata,
though a player that ignores sizes would play it. The exception is a size of 0, as a recorder leaves
when it crashes. All the rest of the file then counts as audio, whatever it looks like. So a WAV
that's really empty has its later metadata counted, and needs a `duration_ms` that covers it.

**A correction** changes a stored recording's duration, up or down, and gets 204, or 404 if there's
no such recording. It uses none of the quota of audio, and lists that were already issued stay as
they are. The stored audio is measured as an upload is, so taking an uncompressed WAV below its
length gets 400 `longer_than_stated`, whose message gives that length. Sending the present duration
changes nothing, and gets 204.

To measure it, the server looks through all of its audio files for one with that size and hash. So
a correction takes about 5 ms with 1,000 files and 0.2 s with 100,000, and about 1 s more for each
GB in files of exactly its size. One that runs past a request's 30 s fails, and changes nothing.

The plan is always fitted to the current pauses, events and recordings, and a performance's list is
the plan as it was when it was issued. Both have:

- `value`: the total importance of what plays.
- `cues`, in order, each with its `version`, `start_ms`, `end_ms`, `url`, `bytes` and `sha256`. Its
  `event` is its description's `earliest_event`, and `after_event_ms` is how long after that it
  starts, so that the operator can go by the stage. Both are null for a fixed earliest moment.
- `omitted`, each with its briefest recording's `duration_ms` (null if it has none), and two lengths
  under `to_fit`. At `max_ms` or less it gets in, though it may displace other descriptions. At
  `max_ms_keeping_others` or less it displaces none, though they may move or lose their long
  recordings. A null there means that no cut is enough. Both suppose that nothing else changes, so
  look at the plan again after each cut. Each also has a `reason`, the first of these that applies:
  `untimed_event` (its window is null), `empty_window` (that doesn't end after it starts),
  `no_recording` or `no_room`. With the first two, both lengths are null.
- `untimed_events`: each name that a description uses and that has no time, in byte order.

A list that was issued before there were events has no `event`, `after_event_ms`, `reason` or
`untimed_events`. The first build left out an omission's lengths where there were none, and its
lists now have nulls there. They keep those, which is the one exception to a list staying the same
byte for byte.

A list is the plan as it stood at one moment between the request and the reply, whatever is being
edited. While it's being issued:

- That play's edits wait, usually for one or two fits, since an edit that was already being saved
  makes it fit again. That's about 0.1 s with 260 descriptions, and 2 s in the largest play. An
  upload waits only once all of it has arrived, so a slow one holds nothing up.
- That play's other lists take turns, and edits get in between them. A list that hasn't had its
  turn within the 30 s that any request has gets 503, and isn't issued.
- Other plays' writes don't wait for the fit. They do wait while the list is saved, as for any
  write, which takes about 30 ms in the largest play.

A write may have an `Idempotency-Key` header. For a day, a repeat with the same key isn't done
again, even after a crash, and a different request gets 409 `key_reused`. An upload that gets any
4xx leaves the earlier take in place.

An error looks like `{"error":"already_issued","message":"…"}`.

## What's proved, and what's tested

The proofs go by the durations that the describers gave, and not by the audio. So a recording that's
longer than stated can still play over dialogue or another clip. Only uncompressed WAVs are
measured, and that's only tested.

**Proved of every plan,** for a play of any size (`Plan.is_fit_of`, `advice_is_exact` and
`plan_moves_with_the_show` in src/plan.stet):

- Each clip is inside a pause, or a run of pauses that touch, and between its description's earliest
  and latest moments. Tied moments go by the events that are stored with those pauses, and a
  description never plays if one of its events has no time.
- No two clips overlap, no description plays twice, and they play in story order.
- Each description is either a cue or listed once as omitted, and never both.
- `value` is the total importance of the cues. No other schedule that keeps the first two rules is
  worth more, whichever recordings and starts it has, and ties go as NOTES.md says.
- An omitted description gets in if it's cut to `max_ms` or less, and not otherwise. It gets in with
  all of the others if it's cut to `max_ms_keeping_others` or less, and not otherwise.
- A cue has its long recording, if there is one, unless that wouldn't fit with all of the other cues,
  or would take the long recording from one that's more important, or as important and earlier.
- No clip could start sooner, given the one before it.
- Each cue's event and its time after that, each omission's reason, and the list of untimed events
  are as described above.
- If every moment is tied, and every pause and event moves by the same amount, the story keeps its
  order, the same recordings play, moved by that amount, and the same descriptions are omitted, with
  the same advice and reasons.
- Fitting always ends, and never panics. That says nothing of its time or memory.

**Proved of what's fitted.** A fit is given the play's stored pauses and events, and each of its
stored descriptions once, in order of position, start of window (null ones last) and id. Uploaded
pauses are sorted with none lost, and are refused as overlapping only if two do overlap. Uploaded
events keep their times with none lost or added, and are refused as repeated just when a name is.

**Proved of the change that saves a correction** (`save` in src/corrections.stet). If it answers
204, that recording has the new duration, and its audio, type and `measured_ms`, the other recording
and the details are as they were. Otherwise it changes nothing. It never touches another
description, the pauses, the events or a list. It never changes a duration to less than the length
that it has just found for that same take's audio. A take that can't be measured, such as an MP3,
may be given any duration. That a good correction is accepted is only tested.

**Proved of a revision** (`Revision.apply_to` in src/descriptions.stet). That step refuses a
revision just when it leaves out a tied moment's event, and then changes nothing. Otherwise it
replaces the details and keeps the recordings. Telling which fields were sent, and that the route
saves the result, are only tested.

**Proved of an upload** (`upload` in src/recordings.stet). Once the library reports that its take is
saved, it answers 204. That a take isn't saved when the library refuses it is only tested.

**Proved of every route.** These trust the library's store and sign-in.

- A list that's issued is such a plan, of the play as it stood in the change that saved the list.
- An issued list is never changed or removed in the store. That its reply and its audio stay the
  same is only tested.
- Pauses, events, descriptions, lists and crews are changed only by someone whose role allows it.
- A play's pauses, events, descriptions and lists are only opened for a member of its crew.
- Nobody signs up with a name and a password unless the check of the join code has passed.

That lists stay fixed, and who may change what, are also checked at each change. The check of a
caller's role is proved to admit everyone whose role allows the request, and to refuse an outsider in
the same way whatever the play holds. These are only tested: looking up a member's role, that the
program's roles match the table under "The API", and that outsiders learn nothing else of a play,
such as its title, its crew or its performances' names.

**Checked at each change, and tested:** the limits on plays, crews, descriptions and lists, and the
quota of audio. The gate fills a tiny quota, and slow/quota.sh fills the real 8 GiB.

**Only tested:**

- That a route stores what it was sent, including a correction's duration, that ids rise with age,
  and that `/plan` sends the fit.
- The pauses' `events_needed`, the order in which events are listed, which moments are refused, and
  that a reply shows the window that's fitted.
- That data from before there were events opens, and that its lists are sent byte for byte as they
  were. test/before_events.stet has such data.
- That a performance's routes send the list that was stored for it, and the right cue's audio.
- A plan's JSON, including that a cue's `bytes` and `sha256` match what its `url` downloads.
- That no edit gets a list refused or is lost to one, and that other plays don't wait for a fit.
- That an issued list's audio outlasts new recordings, deletions, races, crashes and a full disk.
- Measuring a WAV, as it's uploaded or corrected, whatever a crashed recorder's samples are, and
  refusing an upload that's longer than stated.
- That `measured_ms` is that length, and is null for older takes. test/before_measured_ms.stet has such data.
- Which corrections' bodies are refused, that a correction uses no quota, and that it works on
  recordings that older builds saved. test/before_corrections.stet has such data.
- That the check of the join code passes just the right code, and never logs it or sends it back.
- That for a day, an upload replaces a take at most once for its idempotency key, through crashes,
  power losses and other uses of that key.
- Logging in and out, the pages of `/plays`, and a download's type and name.
- The largest play (1,000 descriptions, 10,000 pauses and 2,000 events), which is fitted in about a
  second, tied or not.
- That pauses, descriptions and lists can each outgrow the server's memory without stopping it.
