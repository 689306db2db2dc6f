# Description Clips Between Lines

An HTTP service that fits a play's audio description into the pauses in its dialogue. Describers
upload a long and a short recording of each description, and the stage manager uploads the pauses.
The service picks the most valuable selection that fits, says how short each omitted description
would have to be, and issues the operator a fixed download list for each performance.

## Running it

    stet build
    tmp/main

It listens on `HOST` and `PORT` (127.0.0.1:8080), and keeps its data in `DATA` (data/). Set `HOSTS`
to the names that it's reached by. Anyone who can reach it can sign up.

This fits one description into one pause. It needs two recordings, long.wav and short.wav.

```sh
S=http://127.0.0.1:8080
field() { sed "s/.*\"$1\":\"\([^\"]*\)\".*/\1/"; }
TOKEN=$(curl -s $S/join --json '{"name":"ann","password":"a long password"}' | field token)
api() { curl -s -H "Authorization: Bearer $TOKEN" "$@"; }

PLAY=$S/plays/$(api $S/plays --json '{"title":"Hamlet"}' | field id)
GHOST=$PLAY/descriptions/$(api $PLAY/descriptions --json '{"label":"The ghost appears",
  "position":10,"importance":9,"earliest_ms":61000,"latest_ms":90000}' | field id)
api -T long.wav -H 'Content-Type: audio/wav' "$GHOST/long?duration_ms=6000"
api -T short.wav -H 'Content-Type: audio/wav' "$GHOST/short?duration_ms=2500"
api -X PUT $PLAY/pauses --json '{"pauses":[{"start_ms":60000,"end_ms":63000}]}'
api $PLAY/plan  # The ghost is omitted, and would fit in 2000 ms.

api -X PUT $PLAY/pauses --json '{"pauses":[{"start_ms":60000,"end_ms":65000}]}'
api $PLAY/performances --json '{"name":"opening"}'  # The short recording plays at 61000 ms.
api -OJ $PLAY/performances/opening/cues/1           # This saves opening-0001.wav.
```

## The API

Times are milliseconds from the start of the performance. `POST /join` and `/login` take a `name`
and a `password`, and return the member's `id` and a bearer `token`, which `POST /logout` ends.
`POST /plays` takes a `title` and makes the caller the play's owner, and `GET /plays` lists the
caller's plays (pass `next` as `?from=` for more).

The rest is under `/plays/:play`. All of the crew may read everything, and the owner may do every job.

| Path | Methods | Who changes it | What's sent |
|-|-|-|-|
| (the play and its crew) | GET, DELETE | owner | |
| `/crew/:member_id` | PUT, DELETE | owner, or a member who's leaving | `role`: `describer`, `stage_manager` or `operator` |
| `/pauses` | GET, PUT | stage manager | all of the `pauses`, each with `start_ms` and `end_ms` |
| `/descriptions` | GET, POST | describer | `label`, `position` in the story, `importance` from 1 to 10, `earliest_ms`, `latest_ms` |
| `/descriptions/:id` | PUT, DELETE | describer | the same |
| `/descriptions/:id/long` or `/short` | GET, PUT, DELETE | describer | the audio, with `?duration_ms=` |
| `/plan` | GET | | |
| `/performances` | GET, POST | operator or stage manager | a `name` of lower-case letters, digits and hyphens |
| `/performances/:name` | GET | nobody | |
| `/performances/:name/cues/:number` | GET | nobody | |

The plan is always fitted to the current pauses and recordings, and a performance's list is the plan
as it was when it was issued. Both have:

- `value`: the total importance of what plays.
- `cues`, in order, each with its `version`, `start_ms`, `end_ms`, `url`, `bytes` and `sha256`.
- `omitted`, each with its briefest recording's `duration_ms`, and two lengths under `to_fit`. At
  `max_ms` or less it gets in, though it may displace other descriptions. At
  `max_ms_keeping_others` or less it displaces none, though they may move or lose their long
  recordings. A null means that no cut is enough. Both suppose that nothing else changes, so look at
  the plan again after each cut.

An error looks like `{"error":"already_issued","message":"…"}`.

## What's proved, and what's tested

**Proved of every plan,** for the pauses and the ordered descriptions that it's fitted to, and going
by the durations that the describers gave:

- Each clip is inside a pause, and between its description's earliest and latest moments.
- No two clips overlap, no description plays twice, and they play in the order that they were given.
  Sorting the descriptions is proved to put them in order of position, and to lose or repeat none.

**Proved of every route,** and also checked at each change. These trust the library's store and sign-in.

- An issued list is never changed or removed in the store.
- Pauses, descriptions, lists and crews are changed only by someone whom the table of roles allows.
  That the table matches the one above is only tested.

It's also proved that a play's pauses, descriptions and lists are only opened for a member of its crew.

**Only tested:**

- That the selection is the most valuable one, that no further long recording would fit, and that
  the advised lengths are exact to the millisecond. These are compared with a search of every subset
  of small random plays. The proofs above would allow an empty plan.
- Fetching the right rows for a fit, and writing its JSON.
- That an issued list's audio outlasts new recordings, deletions, races, crashes and a full disk.
- The largest play (1,000 descriptions and 10,000 pauses), which is fitted in about a second.
