# Description Clips Between Lines

Audio describers tell blind theatergoers what's happening on stage, during the pauses in the
dialogue. This HTTP service works out which of their clips to play, and when.

Describers upload a long and a short recording of each description. The stage manager uploads the
pauses, and the times of stage events, from a rehearsal. The service picks the most valuable
selection that fits, and says how short each omitted description would have to be. For each
performance, it issues the operator a download list that never changes.

## A first list

From the top of a checkout, build the server and start it on an empty data folder.

```sh
stet build
DATA=$(mktemp -d) tmp/main
```

Run the rest in another terminal. It needs curl 7.82 or later, and Python 3 to make two silent
recordings, of 6 s and 2.5 s.

```sh
cd "$(mktemp -d)"
python3 -c '
import wave
for name, ms in [("long.wav", 6000), ("short.wav", 2500)]:
    with wave.open(name, "wb") as out:
        out.setparams((1, 2, 8000, 0, "NONE", ""))
        out.writeframes(bytes(16 * ms))
'
```

Sign up, create a play, and add two descriptions with their recordings. Then upload a rehearsal that
has one pause of 5 s, and issue the list for opening night. Times are milliseconds from the start of
the performance.

```sh
S=http://127.0.0.1:8080
field() { sed "s/.*\"$1\":\"\([^\"]*\)\".*/\1/"; }
TOKEN=$(curl -s $S/join --json '{"name":"ann","password":"a long password"}' | field token)
api() { curl -s -H "Authorization: Bearer $TOKEN" "$@"; }

PLAY=$S/plays/$(api $S/plays --json '{"title":"Hamlet"}' | field id)
GHOST=$PLAY/descriptions/$(api $PLAY/descriptions --json '{"label":"The ghost appears",
  "position":10,"importance":9,"earliest_ms":61000,"latest_ms":90000}' | field id)
SWORD=$PLAY/descriptions/$(api $PLAY/descriptions --json '{"label":"Horatio draws",
  "position":20,"importance":4,"earliest_ms":62000,"latest_ms":90000}' | field id)
for description in $GHOST $SWORD; do
  api -T long.wav -H 'Content-Type: audio/wav' "$description/long?duration_ms=6000"
  api -T short.wav -H 'Content-Type: audio/wav' "$description/short?duration_ms=2500"
done

api -X PUT $PLAY/pauses --json '{"pauses":[{"start_ms":60000,"end_ms":65000}]}'
api $PLAY/performances --json '{"name":"opening"}' | python3 -m json.tool
```

The last command prints the list. Your ids and time will differ, and the ids and the hash are cut
short here.

```json
{
    "name": "opening",
    "issued_at": "2027-01-09T00:53:22.532Z",
    "value": 9,
    "cues": [
        {
            "number": 1,
            "id": "0664987fd096…",
            "label": "The ghost appears",
            "version": "short",
            "start_ms": 61000,
            "end_ms": 63500,
            "event": null,
            "after_event_ms": null,
            "bytes": 40044,
            "sha256": "4f8fbabb7c83…",
            "url": "/plays/0664987fd073…/performances/opening/cues/1"
        }
    ],
    "omitted": [
        {
            "id": "0664987fd0c5…",
            "label": "Horatio draws",
            "importance": 4,
            "duration_ms": 2500,
            "reason": "no_room",
            "to_fit": {
                "max_ms": 1500,
                "max_ms_keeping_others": 1500
            }
        }
    ],
    "untimed_events": []
}
```

There's room for only one clip, so the ghost's short recording plays, since it's the more important.
Horatio would get in too if a recording of his were cut to 1,500 ms. The operator downloads each cue
from its `url`.

```sh
api -OJ $PLAY/performances/opening/cues/1  # This saves opening-0001.wav.
```

Those descriptions have fixed times. Tie one to a stage event, and it follows each new rehearsal
with nothing retyped. `/plan` shows what a list would be if it were issued now.

```sh
api -X PUT $GHOST --json '{"label":"The ghost appears","position":10,"importance":9,
  "earliest_event":"ghost-enters","earliest_ms":500,"latest_event":"ghost-enters","latest_ms":10000}'
api -X PUT $PLAY/pauses --json '{"pauses":[{"start_ms":60000,"end_ms":65000},
  {"start_ms":93000,"end_ms":96000}],"events":[{"name":"ghost-enters","at_ms":91000}]}'
api $PLAY/plan                  # The ghost plays at 93000 ms, which is 2000 ms after ghost-enters.
api $PLAY/performances/opening  # This is as it was.
```

A duration that was mistyped can be corrected without sending the audio again.

```sh
api -T short.wav -H 'Content-Type: audio/wav' "$GHOST/short?duration_ms=25000"
api $PLAY/plan  # The ghost is omitted.
api -X PUT $GHOST/short/duration --json '{"duration_ms":2500}'
api $PLAY/plan  # It plays from 93000 to 95500 ms again.
```

## Running a real server

The server listens on `HOST` and `PORT` (127.0.0.1:8080), and keeps its data in `DATA` (data/). Set
`HOSTS` to the names that it's reached by. `GET /healthz` gets 200 while it's up, and needs no
token.

**Set `JOIN_CODE` on any server that strangers can reach,** or they can sign up and fill it. Choose
a long, random code, with no space at either end. Unless it's empty, `POST /join` then needs that
exact text in a `Join-Code` header, or it gets 403 `bad_join_code`.

**Give it 2 GB of memory if its plays may be near the limits.** It goes by the machine's memory, or
by `STET_MEMORY`. Memory holds the accounts, the crews and about 400 bytes for each recording.
Pauses, events, descriptions, lists and audio stay on disk, where it also keeps up to 350 MB in
reserve.

**Back up the data before you upgrade,** since going back to an older build takes the backup. An
older build's data opens as it is. If it's from before there were stage events, it has fixed moments
and no events.

## The API

Times are milliseconds from the start of the performance. `POST /join` and `/login` take a `name`
and a `password`, and return the member's `id` and a bearer `token`, which `POST /logout` ends.
`POST /plays` takes a `title` and makes the caller the play's owner, and `GET /plays` lists the
caller's plays (pass `next` as `?from=` for more).

The rest is under `/plays/:play`. All of the crew may read everything, and the owner may do every
job.

| Path | Methods | Who changes it | What's sent |
|-|-|-|-|
| (the play and its crew) | GET, DELETE | owner | |
| `/crew/:member_id` | PUT, DELETE | owner, or a member who's leaving | `role`: `describer`, `stage_manager` or `operator` |
| `/pauses` | GET, PUT | stage manager | all of the `pauses`, each with `start_ms` and `end_ms`, and all of the `events`, each with a `name` and `at_ms` |
| `/descriptions` | GET, POST | describer | `label`, `position` in the story, `importance` from 1 to 10, `earliest_ms`, `latest_ms`, and optionally `earliest_event` and `latest_event` |
| `/descriptions/:id` | PUT, DELETE | describer | the same |
| `/descriptions/:id/long` or `/short` | GET, PUT, DELETE | describer | the audio, with `?duration_ms=` |
| `/descriptions/:id/long/duration` or `/short/duration` | PUT | describer | `duration_ms`, from 1 to 86,400,000 |
| `/plan` | GET | | |
| `/performances` | GET, POST | operator or stage manager | a `name` of lower-case letters, digits and hyphens |
| `/performances/:name` | GET | nobody | |
| `/performances/:name/cues/:number` | GET | nobody | |

An error looks like `{"error":"already_issued","message":"…"}`.

A write may have an `Idempotency-Key` header. For a day, a repeat with the same key isn't done
again, even after a crash, and a different request gets 409 `key_reused`.

### Pauses and events

An upload to `/pauses` replaces the pauses and the events together, or neither. Pauses may be sent
in any order, and if two overlap, it gets 400 `pauses_overlap`. Pauses that touch are listed apart,
but are fitted as one silence, so a clip may play across them.

Events are named as performances are, and are listed by time and then name. A name that's sent twice
gets 400 `duplicate_event`. Leaving out `events` gets 409 `events_needed` if the play has any, and
`[]` clears them.

A description's `earliest_ms` counts from its `earliest_event`, and its `latest_ms` from its
`latest_event`. A moment whose event is null is a fixed time. A tied `latest_ms` may be as low as
-86,400,000, so that a clip ends before its event. Each description is shown with both event fields
and a `window`, which is what's fitted. That has its `earliest_ms` and `latest_ms` as times in the
performance by today's events, or is null if either event has no time.

A revision is a PUT of a description, and replaces all of its details. An event may be left out of a
new description, or for a moment that's already fixed, and then counts as null. A revision that
leaves it out for a tied moment gets 409 `events_needed`, whose message names the field, and changes
nothing. Send the event's name to keep the tie, or null to untie it.

### Recordings

An upload that's an uncompressed WAV (integer or floating-point samples) is measured, whatever its
content type. Its length is the frames that it really has over its sample rate, rounded down to a
millisecond. A `duration_ms` below that gets 400 `longer_than_stated`, and one at or above it is
used as given. Everything else is taken at the describer's word, as "Known limits" explains. An
upload that gets any 4xx leaves the earlier take in place.

**To tell which takes to time by hand,** look at `measured_ms`, which a description's `long` and
`short` have beside their `duration_ms`, `bytes` and `sha256`. It's the length that was measured
when that take was uploaded. It's null if the take was taken on trust, or was stored before there
was such a field. A correction leaves it as it is, the fit goes by `duration_ms`, and plans and
lists don't show it.

A WAV is measured only as far as the audio's size in its header. What follows counts as metadata.
The exception is a size of 0, as a recorder leaves when it crashes. All the rest of the file then
counts as audio, whatever it looks like. So a WAV that's really empty has its later metadata
counted, and needs a `duration_ms` that covers it.

**A correction** changes a stored recording's duration, up or down, and gets 204, or 404 if there's
no such recording. It uses none of the quota of audio, and lists that were already issued stay as
they are. The stored audio is measured as an upload is, so taking an uncompressed WAV below its
length gets 400 `longer_than_stated`, whose message gives that length. Sending the present duration
changes nothing, and gets 204.

### Plans and lists

The plan is always fitted to the current pauses, events and recordings, and a performance's list is
the plan as it was when it was issued. Both have these fields:

- `value` is the total importance of what plays.
- `cues` are the clips to play, in order. Each has its `version`, `start_ms`, `end_ms`, `url`,
  `bytes` and `sha256`. Its `event` is its description's `earliest_event`, and `after_event_ms` is
  how long after that it starts, so that the operator can go by the stage. Both are null for a fixed
  earliest moment.
- `omitted` lists the other descriptions. Each has its briefest recording's `duration_ms` (null if
  it has none), and two lengths under `to_fit`. At `max_ms` or less it gets in, though it may
  displace other descriptions. At `max_ms_keeping_others` or less it displaces none, though they may
  move or lose their long recordings. A null there means that no cut is enough. Both suppose that
  nothing else changes, so look at the plan again after each cut. Each also has a `reason`, the
  first of these that applies: `untimed_event` (its window is null), `empty_window` (that doesn't
  end after it starts), `no_recording` or `no_room`. With the first two, both lengths are null.
- `untimed_events` lists each name that a description uses and that has no time, in byte order.

A list that was issued before there were events has no `event`, `after_event_ms`, `reason` or
`untimed_events`. The first build left out an omission's lengths where there were none, and its
lists now have nulls there. They keep those, which is the one exception to a list staying the same
byte for byte.

A list is the plan as it stood at one moment between the request and the reply, whatever is being
edited. While it's being issued:

- That play's edits wait, usually for one or two fits, since an edit that was already being saved
  makes it fit again. That's about 0.1 s with 260 descriptions, and 2 s in the largest play. An
  upload waits only once all of it has arrived, so a slow one holds nothing up.
- That play's other lists take turns, and edits get in between them. A list that hasn't had its turn
  within the 30 s that any request has gets 503, and isn't issued.
- Other plays' writes don't wait for the fit. They do wait while the list is saved, as for any
  write, which takes about 30 ms in the largest play.

## What's proved, and what's only tested

A proof covers every input, and a test covers just the cases that it tries. `stet prove` checks the
proofs, and `stet test --scripts` runs the tests. What's proved of a plan holds for a play of any
size. What's proved of the routes trusts the library's store and sign-in.

**The proofs go by the durations that the describers gave, and not by the audio.** So a recording
that's longer than stated can still play over dialogue or another clip.

### No clip plays at the wrong time

These are proved:

- Each clip is inside a pause, or a run of pauses that touch, and between its description's earliest
  and latest moments. Tied moments go by the events that are stored with those pauses, and a
  description never plays if one of its events has no time.
- No two clips overlap, no description plays twice, and they play in story order.
- If every moment is tied, and every pause and event moves by the same amount, the story keeps its
  order, the same recordings play, moved by that amount, and the same descriptions are omitted, with
  the same advice and reasons.
- A fit is given the play's stored pauses and events, and each of its stored descriptions once, in
  order of position, start of window (null ones last) and id.
- Uploaded pauses are sorted with none lost, and are refused as overlapping only if two do overlap.
  Uploaded events keep their times with none lost or added, and are refused as repeated just when a
  name is.
- The step that applies a revision refuses it just when it leaves out a tied moment's event, and
  then changes nothing. Otherwise it replaces the details and keeps the recordings.

These are only tested:

- A route stores what it was sent, ids rise with age, and a reply shows the window that's fitted.
- The revision's route tells which fields were sent, and saves the result.
- The right moments are refused, the pauses get `events_needed` when they should, and events are
  listed in order.

### The plan is the best that fits, and its advice is exact

These are proved:

- `value` is the total importance of the cues. No other schedule that keeps the first two rules
  above is worth more, whichever recordings and starts it has, and ties go as NOTES.md says.
- A cue has its long recording, if there is one, unless that wouldn't fit with all of the other
  cues, or would take the long recording from one that's more important, or as important and
  earlier.
- No clip could start sooner, given the one before it.
- Each description is either a cue or listed once as omitted, and never both.
- An omitted description gets in if it's cut to `max_ms` or less, and not otherwise. It gets in with
  all of the others if it's cut to `max_ms_keeping_others` or less, and not otherwise.
- Each cue's event and its time after that, each omission's reason, and the list of untimed events
  are as "Plans and lists" describes them.
- Fitting always ends, and never panics. That says nothing of its time or memory.

These are only tested:

- `/plan` sends that fit, and its JSON is right. A cue's `bytes` and `sha256` match what its `url`
  downloads.
- The largest play (1,000 descriptions, 10,000 pauses and 2,000 events) is fitted in about a second,
  tied or not.

### An issued list never changes

These are proved:

- A list that's issued is such a plan, of the play as it stood in the change that saved the list.
- An issued list is never changed or removed in the store. That's also checked at each change.

These are only tested:

- A performance's routes send the list that was stored for it, the same each time, and the right
  cue's audio.
- A list's audio outlasts new recordings, deletions, races, crashes and a full disk.
- No edit gets a list refused or is lost to one, and other plays don't wait for a fit.
- Data from before there were events opens, and its lists are sent byte for byte as they were.

### A take isn't lost, and a WAV isn't longer than stated

These are proved:

- Once the library reports that an upload's take is saved, the upload gets 204.
- If the step that saves a correction answers 204, that recording has the new duration, and its
  audio, type and `measured_ms`, the other recording and the details are as they were. Otherwise it
  changes nothing. It never touches another description, the pauses, the events or a list.
- That same step never changes a duration to less than the length that has just been found for that
  same take's audio. A take that can't be measured, such as an MP3, may be given any duration.

These are only tested:

- An uncompressed WAV is measured rightly as it's uploaded or corrected, whatever a crashed
  recorder's samples are, and an upload that's longer than stated is refused.
- `measured_ms` is that length, and is null for older takes.
- A take isn't saved when the library refuses it.
- For a day, an upload replaces a take at most once for its idempotency key, through crashes, power
  losses and other uses of that key.
- A good correction is accepted with the duration that was sent, and a bad body is refused. A
  correction uses no quota, and works on recordings that older builds saved.
- A download has the right type and name.

### Only the crew can see a play, and each of them does only their job

These are proved:

- Pauses, events, descriptions, lists and crews are changed only by someone whose role allows it.
  That's also checked at each change.
- A play's pauses, events, descriptions and lists are only opened for a member of its crew.
- The check of a caller's role admits everyone whose role allows the request, and refuses an
  outsider in the same way whatever the play holds.
- Nobody signs up with a name and a password unless the check of the join code has passed.

These are only tested:

- A member's role is looked up rightly, and the program's roles match the table under "The API".
- Outsiders learn nothing else of a play, such as its title, its crew or its performances' names.
- The check of the join code passes just the right code, and never logs it or sends it back.
- Logging in, logging out and the pages of `/plays` work.

### A play stays within its limits

None of this is proved. The limits on plays, crews, descriptions and lists, and the quota of audio,
are checked at each change, and are tested. The tests fill a tiny quota, and slow/quota.sh fills the
real 8 GiB. It's also tested that pauses, descriptions and lists can each outgrow the server's
memory without stopping it.

## Known limits

**Some audio isn't measured, and can play over dialogue if its stated duration is wrong.**

- Other formats, such as MP3, are taken on trust. So are a compressed WAV and a WAV whose header
  can't be read.
- Some uncompressed WAVs are taken on trust too: those with an ID3 tag in front, an odd-sized chunk
  with no padding, or the ambisonic format. Like the others, they show a null `measured_ms`.
- If a WAV's header gives less audio than it has, only that much is measured, though a player that
  ignores sizes would play the rest.
- An overlong WAV that an older build accepted is still planned and issued at its stated duration.
  Its `measured_ms` is null. Correcting it to that same duration gets 204, which doesn't mean that
  it passed a check, and any other duration has to cover all of its audio.

**Sizes are limited, and some room can never be won back.**

- A performance lasts at most 24 hours, a recording is at most 100 MiB, and a title or a label has
  at most 200 characters. A member may own 200 plays.
- A play may have 200 people, 1,000 descriptions, 10,000 pauses, 2,000 events, 2,000 lists, and 8
  GiB of audio in 100,000 recordings.
- An issued list is never deleted, and so neither is a play that has one. An operator can use up a
  play's 2,000 lists, and it then never gets another.
- The old takes in a play's lists count toward its 8 GiB and its 100,000 recordings, so they use up
  its quota for good. An upload that's over the quota gets 403 `over_quota`.

**A large or busy server can be slow, or refuse a request.**

- Other plays' audio can slow a correction, since the server looks through all of its audio files
  for one with that take's size and hash. That takes about 5 ms with 1,000 files and 0.2 s with
  100,000, and about 1 s more for each GB in files of exactly its size. A correction that runs past
  a request's 30 s fails, and changes nothing.
- With 512 MB or 1 GB of memory, 16 people reading the largest play's plan can get its lists refused
  with 500. With 2 GB, on 4 cores, every one of those reads and lists succeeded. More readers at
  once may need more.

**Accounts and crews are basic.**

- The join code can be guessed without limit.
- An owner can put any member whose id they know on a crew, without asking. The member can only
  leave it.
- A play can't be handed over, since its owner can't leave or be replaced.
- There's no password reset, and an account can't be deleted.
