# Search Before It's Erased

This is an HTTP service for a radio telescope that records faster than its team can search, onto a
disk that holds only a few nights. It hands out searches, dismisses local interference, protects
promising recordings, and chooses what to delete when the disk fills. It never touches the recordings
themselves.

It has three kinds of caller:
- The telescope's **recorder** adds recordings and asks for room. The service *releases* some
  recordings, and the recorder erases them.
- A **machine** *claims* a range of one recording's *trials*, searches them, and reports the *pulses*
  that it finds. A trial is one numbered search setting, such as a step of a dispersion measure plan.
- An **astronomer** gives a verdict on each saved pulse, or *candidate*, and can see exactly which
  searches were lost with each deletion.

A *beam* is one direction in the sky. A *burst* is a real pulse from the sky, and shows in a few beams,
while *interference* shows in many at once. NOTES.md has the rules that must always hold, and the
finer ones that aren't here.

## Running it

Build the service and start it. It keeps running in this terminal until you press Ctrl-C.

    stet build
    DISK_BYTES=10TB RECORDER_TOKENS=dish:recorder-secret-0001 \
      MACHINE_TOKENS=gpu1:machine-secret-00001 ASTRONOMER_TOKENS=ann:astronomer-secret-01 tmp/main

| Setting | Default | Meaning |
|-|-|-|
| `DISK_BYTES` | required | The size of the recordings' disk, such as `10TB`, up to `1PB` |
| `RECORDER_TOKENS`, `MACHINE_TOKENS`, `ASTRONOMER_TOKENS` | required | `name:token` pairs, separated by commas. Give each caller a token of its own, or it won't start |
| `CLAIM_SECONDS` | 600 | How long a claim lasts without a report |
| `INTERFERENCE_WINDOW_MS`, `NEAR_TRIALS` | 50, 50 | Two pulses of a recording are *neighbors* if their times and their trials differ by no more than these |
| `INTERFERENCE_BEAMS` | 8 | A pulse is interference if it and its own neighbors are in that many beams |
| `HOST`, `PORT`, `HOSTS` | 127.0.0.1, 8080 | Where it listens, and the names that it answers to |
| `DATA` | `data` | The folder for its own data. Keep that off the recordings' disk |
| `STET_MEMORY` | the machine's | The service's own memory limit, such as `4G`. See Limits |

## A night in seven calls

Make these calls in a second terminal, while a service with no earlier data runs in the first. A range
of trials includes `from` and leaves out `to`.

    as() { token=$1 path=$2; shift 2; curl -s "127.0.0.1:8080$path" -H "Authorization: Bearer $token" "$@"; echo; }
    dish=recorder-secret-0001 gpu=machine-secret-00001 ann=astronomer-secret-01

    # The recorder adds a recording, and a machine searches part of it and finds a pulse.
    as $dish /recordings --json '{"name":"scan1","bytes":8000000000000,"trials":{"from":0,"to":1000}}'
    claim=$(as $gpu /claims --json '{"max_trials":400}' | cut -d'"' -f4)
    as $gpu /recordings/scan1/claims/$claim/report \
      --json '{"pulses":[{"time_ms":5120,"beam":17,"trial":312,"snr":11.4}],"is_finished":true}'

    # The pulse protects the recording, until an astronomer rejects it.
    candidate=$(as $ann /candidates | cut -d'"' -f6)
    as $ann /candidates/$candidate/verdict -X PUT --json '{"verdict":"rejected"}'

    # The recorder needs 5 TB, and the astronomer looks at what that cost.
    as $dish /disk/room --json '{"bytes":5000000000000}'
    as $ann /deletions

The last two calls answer as follows, though each on one line, and with your own time. The recorder
is to erase scan1, and the astronomer sees that trials 400 to 1000 were never searched.

    {"erase":["scan1"],"short_bytes":0,
     "disk":{"capacity":10000000000000,"free":2000000000000,"released":8000000000000,
             "claimed":0,"protected":0,"partly_searched":0,"fully_searched":0}}

    {"items":[{"recording":"scan1","bytes":8000000000000,"released_at":"2027-01-09T10:25:53.093Z",
               "requested":{"from":0,"to":1000},"searched":[{"from":0,"to":400}],
               "lost":[{"from":400,"to":1000}]}],"next":null}

## Routes

| Route | Who | What it does |
|-|-|-|
| `POST /recordings` | recorder | Adds a recording that has been written, with the trials to search |
| `POST /claims` | machine | Claims up to `max_trials` of the next recording, or answers 204 if there's no work |
| `POST /recordings/:name/claims/:id/report` | its machine | Saves `pulses`, whose `time_ms` counts from the recording's start. With `is_finished` the claim's trials become searched, and otherwise the claim is renewed |
| `POST /recordings/:name/pulses` | machine | Saves `pulses` as a report does, with or without a claim. `saved` is how many were new, dismissed or not |
| `DELETE /recordings/:name/claims/:id` | its machine, or an astronomer | Ends a claim, and leaves its trials pending |
| `PUT /candidates/:id/verdict` | astronomer | `follow_up` keeps the recording for a second look, even if the pulse was dismissed. `rejected` lets it go, and so does `archived`, for a real pulse whose data has been copied. While a candidate is `follow_up`, those two also need `"ends_follow_up": true`, or they get 409 `kept_for_follow_up`, which names who kept it |
| `PUT /events/:id/verdict` | astronomer | Gives the same verdict to every candidate in an event, or to none, by the same rules. It answers with the event that now holds them |
| `POST /disk/room` | recorder | Releases recordings until `bytes` would be free. `erase` lists all that await erasing, and `short_bytes` is what couldn't be found |
| `PUT /deletions/:name/erased` | recorder | Says that a released recording's files are gone, which frees its space |
| `GET /recordings`, `/recordings/:name` | any token | Searched, pending and abandoned trials, and claims. Filter by `?standing=`: `erased`, `released`, `claimed`, `protected`, `partly_searched` or `fully_searched` |
| `GET /candidates` | any token | Unresolved candidates, strongest first. `?status=` takes `interference` or a verdict |
| `GET /recordings/:name/candidates` | any token | One recording's candidates, by time |
| `GET /events` | any token | Unresolved events, strongest peak first. `?status=` works as for candidates |
| `GET /recordings/:name/events` | any token | All of one recording's events, by their peak's time, beam and trial |
| `GET /events/:id/candidates` | any token | One event's candidates, by time, beam and trial |
| `GET /deletions`, `/deletions/:name` | any token | What each deletion `lost`, newest first |
| `GET /disk` | any token | Bytes free, and bytes by standing |
| `GET /healthz` | anyone | Whether the service is ready |

A list has `items` and `next`. Pass `next` as `?from=` for the following page, and `?limit=` for up
to 200 items. An error has an `error` code and a `message`. A write that's retried within a day with
the same `Idempotency-Key` header gets its first answer, or 409 `already_done` if that was too large to
keep.

## Advice for machines

**Renew well before `expires_at`,** such as at a third of `CLAIM_SECONDS`. A renewal is an unfinished
report with no pulses. An overloaded service can leave a report waiting, or answer 503, before it has
seen whose it is, and that doesn't keep the claim.

**Renewals need no `Idempotency-Key`.** A caller may use 100,000 keys in a day, and then gets 429, which
doesn't keep the claim. Once it has 1,000, its keyed writes get 507 a little before memory is full.

**Search on through an outage,** and report when it's over. After each start, every claim that was
still held lasts at least a whole `CLAIM_SECONDS`, even if the service's own disk is full, and its
recording shows that `expires_at`. After a pause with no restart, each claim has at least the time that
it had left, and at most a whole `CLAIM_SECONDS`. A pause of up to two seconds may still count against
it. A clock that's set forward is taken for a pause.

**On 503 or 507, go on reporting,** and repeat the pulses until they get 200. Such a report saves
nothing, but keeps its claim for a whole `CLAIM_SECONDS`, with or without pulses or a key. (A 503
`unsure` may have been saved, and repeating it is safe.) The `expires_at` that's shown leaves that time
out, so it may lag behind meanwhile. No other refusal keeps the claim.

**On 409 `no_claim`, send the report's pulses to `POST /recordings/:name/pulses`,** as
`{"pulses": [...]}`. Do that at once, since a recording with no claim can be released. The pulses
count exactly as a report's do, under the same limits, and may have any trial that was requested for
the recording. Any other trial gets 400 `not_requested`. This isn't a search, so it changes no trial,
claim or count of failures. A refused request saves nothing.

**On 409 `released`, keep the pulses in your own log.** Release is final. So once a recording is
released, a list with a new pulse that wouldn't be dismissed is refused, and no astronomer sees it.

**On 409 `too_many_pulses`, keep the claim by renewals,** and repeat the pulses once astronomers
have judged some. The service doesn't remember that it refused them.

**Send a pulse's best measurement first.** One with a saved pulse's time, beam and trial is ignored,
however much stronger it is, and even if the saved one was rejected.

## Events

A burst is seen at many trials and in a few beams. An *event* is the candidates with one status
that are neighbors, or are joined by a chain of neighbors with that status. So every candidate is in
exactly one, perhaps alone. Events aren't saved: they grow, merge and split as pulses arrive, are
judged or are forgotten, and they follow the current settings.

An event shows its `id`, `recording` and `status`, its count of `pulses`, its `beams`, its `first_ms`
and `last_ms`, and the smallest range that holds its `trials`. Its `peak` is its strongest candidate,
with ties going to the earliest time, then the lowest beam, then the lowest trial.

The `id` stands for exactly those candidates in that status, and stays the same while they're an
event, across restarts too. One that's out of date, or made up, gets 409 `event_changed`. So a
verdict never reaches a pulse that the astronomer wasn't shown. List the events again, and look at
what has changed.

## How it chooses

**What to search.** The recording with the fewest unclaimed trials goes first, since it frees the
most space for the work. Ties go to the smaller, and then the older. Protected recordings come after
the others, since finishing them frees nothing.

A recording remembers the `to` of its latest claim that lapsed or was given back, or the highest of
several that lapsed together. A new claim is one unbroken range, which begins at the lowest waiting
trial at or above that number, or at the lowest of all if there's none.

**What to dismiss.** An unresolved pulse is dismissed just when it and its own neighbors, of any
status, are in at least `INTERFERENCE_BEAMS` different beams. So interference at other trials leaves
a burst alone. But **a burst that's close to interference in both time and trial is still dismissed,**
however strong it is, and its recording can then be released unless an astronomer keeps it.

**What to delete.** Claimed and protected recordings stay. Fully searched ones go first, oldest
first, until there's room. If that isn't enough, partly searched ones go (those not yet begun count
as such), and the ones with the most trials to lose are spared. If even all of them wouldn't make
the room, none of them goes. The recorder can then ask for less: the most that it can get is the sum
of `free`, `released` and `partly_searched` in the reply's `disk`.

**What to keep afterwards.** Once a recording is erased, its dismissed pulses are forgotten, but its
verdicts and its deletion record are kept for good. A full service records an erasure however much
interference the recording holds. It forgets that interference by itself, within seconds if only its
memory is full, and otherwise once its disk has room.

## Limits

The limits that affect machines are in the advice above.

**For whoever runs it**
- **Judged pulses stay in memory for good,** even once their recording is erased. Allow 400 bytes of
  `STET_MEMORY` for each pulse that will ever be judged, and for each of the others on the disk, or 1 KB
  if recordings' names are 100 letters long. `512M` is full at about two million with short names.
- With memory full, writes get 507, and large requests get 503. Those include verdicts on events and
  lists of events, so protected recordings can keep the whole disk. Restart it with more memory.
- With its own disk full, a reserve of 1 MB saves releases, erasures and lapses. That's a few thousand
  of them, or a few dozen for recordings with 256 claims. Free some space before it's gone. After a
  power failure, or some twenty starts, it saves nothing until there's room for a copy of its data.

**For astronomers**
- A verdict on a candidate replaces any but `follow_up` unasked, so one from an old list can undo
  `archived`. And `ends_follow_up` on an event ends everyone's second look at its pulses.
- Look at dismissed pulses before their recording is erased, since a burst among them leaves no trace.
- Once a recording has about 900,000 pulses with one verdict, lists of those events get 507. Lists of
  candidates, and of other recordings' or statuses' events, still work.
- Judged events can go on merging, to any size. Past several hundred thousand pulses, changing the
  verdict on one may get 413, and then changes nothing.

**How long the largest requests take**
- A report that dismisses 55,000 pulses holds up other writes for about a second and a half. So do
  pulses without a claim that dismiss as many, and a verdict on an event of that size. Changing the
  verdict on a judged event holds them up for about a second for each 100,000 pulses.
- Judged pulses cost a report nothing, unless they're within `INTERFERENCE_WINDOW_MS` of an unresolved
  one, and then about half a second a million. They add about a second a million to a verdict on an
  event.
- Each thousand gaps that failed claims have left in a recording add about 2 ms to its requests.
- **`GET /events` can take more than a few seconds when hundreds of recordings are at their limits.** A
  page may have to group every pulse with its status, at about 0.7 s a million. That's 1.4 s for 40
  recordings of 50,000 pulses, and so more than a few seconds past 100 or so. It holds up nothing else,
  and `GET /recordings/:name/events` groups only one recording's.

## What's proved

`stet prove` checks these proofs. They start from an empty store, and take the store's own code on
trust. They're about what's saved, so a server that refused every request would meet many of them too.
**Any request can be refused for lack of memory or disk, whatever is proved here.**

**These hold for every route and job** (src/promises.stet, and each `keeps_rule` in src/state.stet):
- No recording is released while it's claimed, or holds an unresolved or follow-up candidate, and a
  released one never gains either.
- No search is given up while a fully searched recording without such a candidate stays.
- A release abandons exactly the trials that weren't searched, and that list never changes. No
  recording is removed, and none has its requested range changed.
- A claim is given or renewed only for its own machine, and for the whole of `CLAIM_SECONDS`. Only
  that machine or an astronomer can end it before its saved `expires_at`, or within `CLAIM_SECONDS` of
  the time that the service noted as its start.
- A trial becomes searched only by a request from the machine that holds it, and then stays searched.
- A pulse is dismissed only if it and its own neighbors are in `INTERFERENCE_BEAMS` different beams.
  So interference that's more than `NEAR_TRIALS` away never gets it dismissed.
- Only an astronomer gives or changes a verdict.
- A saved pulse never changes, and only a dismissed one is ever forgotten. Until its recording is
  erased, forgetting never leaves that recording fewer than 50,000 dismissed pulses.

The rules about releases, losses, claims, searched trials and verdicts are also checked at every
change, which is refused whole if it breaks one (src/rules.stet). That would stop a change to rows that
the proofs don't expect. Dismissing and forgetting pulses have their proofs and no such check.

**These hold of single functions, for every input:**
- The searched, pending and abandoned ranges that are worked out for a recording cover the requested
  range exactly, without overlap. A deletion's `lost` has just the trials that weren't searched.
- A new claim takes only trials that were waiting. Renewing, finishing or giving back a claim leaves
  every other trial and claim as it was.
- A recording remembers where a claim that's given back ended. A new claim begins at the first waiting
  trial from the remembered place on, or else at the lowest.
- The recordings that are offered for deletion are exactly those that may go. The choice among them
  frees the bytes that it's asked for, if that's possible. It takes fully searched ones oldest first,
  and stops once there's room. It gives up a search only if the room is then made, and wouldn't be
  without that recording.
- Saving pulses drops none but repeats, unless their recording has been erased. Pulses with allowed
  trials are refused only if their recording is released, or a candidate already protects it.
- Pulses that are sent without a claim are saved by the same code as a report's, and only if all their
  trials were requested. Saving them changes no trial, claim or count of failures.
- A change that saves pulses never asks for the store's reserve, which is the space that's kept for
  releases and lapses when the service is full.
- Dismissal takes every unresolved pulse of a recording that, with its neighbors, is in enough beams,
  whichever reports they came in.
- Recording an erasure changes no pulse, so its size doesn't depend on them.
- Each candidate is in exactly one event, along with its neighbors of the same status. The search for
  chains of neighbors joins no other pulses.
- A verdict on an event goes to exactly the candidates that were looked up by its id, or else fails and
  changes nothing.
- Giving a verdict ends a `follow_up` only for that candidate or event, and only if it's told that an
  astronomer means to end it.

## What's only tested

`stet test --scripts` and `slow/run.sh` run the tests. Everything that isn't listed as proved is only
tested, including that the service accepts the requests that it should. These parts matter most:
- **Claims.** A report renews its claim, and a silent claim does lapse. **A pause or an unsaved report
  gives a claim further time.** The service notes the time of its start, and saves and shows the later
  `expires_at` that this gives. Only a report with `is_finished` makes trials searched.
- **The queue.** Recordings are handed out in the order given above. A lapse moves the place where new
  claims begin, as giving one back does, and nothing else moves it.
- **Deleting.** The disk's bytes are added up rightly, and so is the number to free. The choice is
  given each recording's true size and age, spares the partly searched ones in the right order, and is
  carried out.
- **Saving pulses.** Each report leads to saving and dismissal. Each pulse is saved with the S/N that
  was sent, and with its machine's name. The route that needs no claim does nothing but save pulses,
  gives the right `saved` and refusals, and takes the right lists for a released recording.
- **Forgetting.** Dismissed pulses past the limit do go, and the weakest go first. An erased
  recording's interference is forgotten afterwards, without using up the store's reserve.
- **Events.** They follow the settings, keep unconnected pulses apart, show the right figures, and are
  listed and paged in order.
- **Verdicts.** **An event's id changes when the event does, so a verdict reaches only the candidates
  that the astronomer was shown.** A current id is accepted, and the reply shows the right event.
  `ends_follow_up` is read from the request, and without it the refusal is a 409.
- **A full service.** The store's reserve goes to the changes that need it. A request that forgets old
  pulses could get the reserve without asking, so it's refused on a full disk. NOTES.md has the one
  exception.
- **The rest.** Callers are signed in, and may call only their own routes. The settings and the JSON
  are read and written rightly. The service copes with races, crashes and disk faults.

Generated nights, with outages, failing claims, pulses without a claim and interference that arrives
in parts, are compared with a plain model. So are events and their ids, through reports, verdicts and
changes of settings. So is the time when a claim ends, through refused reports, disk faults, pauses and
starts. The scripts in test/ send the built server its largest requests, pause it, and give it half a
million judged pulses. Those in slow/ fill its memory, and send new pulses among 750,000 judged ones.
Each can take over a minute, so only `slow/run.sh` runs them.
