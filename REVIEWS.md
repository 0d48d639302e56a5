# Reviews

Each describes the commit that it names. What they found has since been mended, or accepted by the
owner as a limit. README.md, under Limits, and NOTES.md say what holds today.

## 2027-01-09, of c90dac2

Three bugs. A pulse is written (time, beam, trial, S/N), and "send" is `POST /recordings/:name/pulses`.
Settings are the defaults, unless they're given.

### Bugs, worst first

**1. Once the service's own memory or disk is full, a recording with much interference can't be
marked erased, so the telescope gets no room.**
- Input: `STET_MEMORY=512M`, `DISK_BYTES=100000`. Add recordings of 10 bytes, and send each one
  (100 × ⌊n / 8⌋, n mod 8, 5, 9) for n from 0 to 49,999, in lists of 5,000. All are dismissed. Stop when
  lists keep getting 507, which is in the 43rd recording. Ask for 100,000 bytes of room, which releases
  all 43. Then call `PUT /deletions/:name/erased` for each.
- Right: 204, with the bytes freed and the interference forgotten. NOTES.md says that erasures go on
  when the service's disk or memory is full. They're also the only way to get this memory back.
- Seen: all 43 get 507 `memory`, and again 70 s later, and after a restart. `GET /disk` keeps them as
  `released`. A burst of S/N 40 got 507, and so did a new recording after the restart. The erasures
  went through only after a start with more memory. At `1G` all 89 failed, and at `256MB` all 21.
- On a full disk, in a scene with `free_bytes = 0` as in src/reserve.tests: after
  `report_storm(job, thousands: 30)` the release is saved, but the erasure gets 507, and again after ten
  minutes and after a restart. So it does with 40 or 50 thousand. With 20 thousand it gets 204.

**2. A recording that holds 524,288 pulses takes no more, even if nothing protects it, so a burst is
lost.** The service itself has plenty of memory.
- Input: `DISK_BYTES=1000`, `CLAIM_SECONDS=5`, and `a` of 1,000 bytes with trials 0 to 1000. Send
  (10 × n + 1000 × ⌊n / 50,000⌋, 1, 500, 9) for n from 0 to 524,287, as interference in one beam would
  give. An astronomer rejects the event after each 50,000, and at the end. A machine claims `a` and
  reports (5, 17, 100, 40), and then sends it.
- Right: 200, and the burst protects `a`. No limit in NOTES.md applies, and rule 10 says that no amount
  of interference stops a promising pulse. README.md called it proved that a recording is too full only
  if a candidate already protects it.
- Seen: both get 413 `over_memory`, "ask for less at once", for that one pulse, even after a restart.
  The claim lapses, and a request for 1,000 bytes releases `a`.

**3. An outage with no restart, as when the service's process is paused, can cost a machine its claim.**
- Input: `DISK_BYTES=1000`, `CLAIM_SECONDS=2`, and `a` of 1,000 bytes, which a machine claims. Stop the
  server with SIGSTOP for 3 s, while the machine tries to renew each second and times out. A second
  after SIGCONT it reports (1000, 17, 400, 40). The recorder asks for 1,000 bytes, and the machine sends
  its pulse.
- Right: the report gets 200, and `a` stays. Rule 11 says that time when the service is down never
  costs a machine its claim. README.md promises that only after a start, so the owner may prefer to
  narrow the rule.
- Seen, in 3 runs of 12: the report gets 409 `no_claim`, `a` is released, and the pulse gets 409
  `released`. It also got `no_claim` in the one run where no renewal was tried during the pause.

### Gaps for the owner to decide
Each follows README.md or NOTES.md, and was seen to happen.
- **A burst that's sent after its recording's release is kept nowhere.** That's NOTES.md's open question.
- **A strong burst beside weak interference leaves no trace.** (1040, 17, 440, 100) is dismissed with
  seven beams at (1000, b, 400, 7). The recording can go at once, and its erasure forgets the burst.
- **A recording with 50,000 unresolved pulses refuses a burst, and doesn't remember that.** If they're
  rejected and the claim lapses before the machine tries again, the recording is released. README.md
  doesn't tell a machine what to do on `too_many_pulses`. The eighth beam that would dismiss some of
  those pulses is refused too.
- **A repeat is ignored however much stronger it is.** Once (1000, 17, 400, 6) has been rejected,
  (1000, 17, 400, 40) from another machine gives `saved` 0, and the recording is released.
- **Three claims that lapse together set a sound recording back,** as when one host with three GPUs
  dies. One with 30 of 1,000 trials left then waited behind each of five new recordings.
- **A release can lose far more than it must.** For 100 bytes, it gave up 100 recordings of 1 byte and
  999 trials each, and spared one of 100 bytes and 1,000 trials.
- **`follow_up` on an event of 250,000 rejected pulses gets 413.** On one of 200,000 it works.

### Tried, and found right
- 150 random nights of 250 steps on the built server, against a model written for this review. They
  covered the queue, ranges, dismissal, events, verdicts, late pulses, releases, erasures, paging, ties,
  and kills with changed settings.
- Strangers and wrong roles, repeated idempotency keys, the ends of the numbers' ranges, and odd names
  and cursors. A repeat of a room request that lists 30,000 recordings gets 409 `already_done` and not
  its first answer, but asking again without the key is harmless.
- 400 races between a pulse, a claim and a release. Twelve storms at once, and 24 calls of `GET /events`
  over 1.5 million pulses while machines worked. Releasing 100,000 recordings took 1.2 s.
- A second server on the same data is refused. So is a journal that's cut short after a clean stop. One
  that's cut after a kill is taken for a torn write, and the log says so.

## 2027-01-09, of 9dec270

A second review of the same code, which looked where the first didn't. It found three more bugs. In
each, a machine that does as README.md says loses its claim, its recording and its burst. The burst is
(1000, 17, 400, 40) unless it's given, "send" is as above, and `DISK_BYTES` is 1000. The first review's
bugs are still open, since no code has changed.

### Bugs, worst first

**1. When the service's memory is full, a machine that uses `Idempotency-Key` can't renew its claim,
but the claim still lapses and the recording is released.**
- Input: `STET_MEMORY=512M`, `CLAIM_SECONDS=5`. gpu1 makes 1,000 writes, each with a new key, such as
  `POST /claims` while there's no work. That's a few hours of ordinary polling. It claims `a`, of 800
  bytes, and renews each second with no pulses and a new key. gpu2 fills the memory: it sends
  (1000 × n, 1, 5, 9) for n from 0 to 49,999 to recordings of 1 byte, until lists keep getting 507, in
  about the 54th. gpu1 reports the burst, gets 507, and goes on renewing. Eight seconds later the
  recorder asks for 800 bytes.
- Right: the renewals get 200, and `a` stays. NOTES.md says that renewals with no pulses go on when
  memory is full, and that keeping claims comes first. README.md offers the key for any write, and
  tells a machine that gets 507 to keep its claim in just this way.
- Seen, in two runs of two, and in one at `1G`: each renewal gets 507 `memory`, and then 409 `no_claim`.
  The request for room gets 200 and releases `a`, and sending the burst gets 409 `released`. With 900
  earlier keys, or none, the claim is kept. A renewal with no key gets 200 while one with a key is
  refused. A restart doesn't end the refusals.

**2. When the service's disk is full, a recording with many claims can be released while all of its
renewals are being refused.**
- Input: a scene as in src/reserve.tests. Add `a`, of 900 bytes and 1,000 trials, take 64 claims of one
  trial, and set `free_bytes = 0`. Each minute, renew every claim with no pulses and no key, and ask for
  1,000 bytes. At the end, report (1000, 17, 0, 40), and then send it.
- Right: `a` stays. NOTES.md says "Keeping claims comes first: a few hundred renewals can use the
  reserve up, and then releases and verdicts wait for room too." A recording may have 256 claims.
- Seen: 252 renewals are saved, and the rest get 507. But the lapses are saved, and so is the release,
  after 13 minutes and with the disk still full. The burst gets 409 `no_claim`, and then 409 `released`.
  With 128 or 256 claims, only 85 or 46 renewals are saved, and `a` goes after 10 minutes. It depends on
  the count and the timing: `a` stayed with 32, 40, 48, 56, 80 or 100 claims, and when the renewals were
  spread over each minute, though some claims lapsed in three of those runs.

**3. On a busy service, a report that arrives before its claim's `expires_at` can get `no_claim`.**
Memory and disk have plenty of room.
- Input: `CLAIM_SECONDS=10`. Give `big`, of 1 byte, 50,000 dismissed pulses and 45,000 lone ones, and
  add `a`, of 900 bytes. At 0 s gpu2 claims 100 trials of `a`, and falls silent. At 4 s gpu1 claims 400,
  which last until 14 s. From 7 s, 100 other machines each send `big` one new pulse after another, so a
  write waits about 5 s. At 13 s gpu1 finishes with the burst, and at 14 s the recorder asks for 900 bytes.
- Right: the report gets 200, and the burst protects `a`. NOTES.md says "A claim lapses within seconds
  of its `expires_at`. A report that arrives before then still counts."
- Seen, in 8 runs of 8: the report waits about 5 s and gets 409 `no_claim`, and `a` is released. Sending
  the burst at once gets 409 `released`. No machine has to be silent: with `CLAIM_SECONDS=8`, 64 busy
  machines, and 16 that renewed a second early, 5 renewals of 55 got `no_claim`. Every report that lost
  its claim came within a few seconds of its expiry, so a machine that renews well ahead should be safe.

### Gaps for the owner to decide
Each was seen to happen, and README.md or NOTES.md allows it.
- **Time when the service can't save anything counts against every claim.** Rule 8 allows that, but
  rule 11 reads as if it didn't. With `CLAIM_SECONDS=5` and the data folder moved away for 8 s, each
  renewal got 503, while `/healthz` gave 200. Once it was back, the claim lapsed before the next renewal
  in 6 runs of 6, and the recording could be released. In scenes, so it did after 12 minutes of failed
  syncs, and within 10 s of freeing a disk whose reserve had been used up for longer than a claim lasts.
- **A clock that's set forward ends claims.** In a scene, a step of 11 minutes ended a new claim within
  5 s, and its recording was released.
- **Rejected pulses fill the memory for good.** At `512M`, 39 recordings each had an event of 50,000
  pulses rejected, and were erased. Rejecting the 40th's event then got 503, even after a restart, so it
  kept the whole disk protected. No route frees that memory, and README.md doesn't say how much to give.
- **With memory full, `GET /events` and `GET /recordings/:name/events` can get 503,** for recordings of
  50,000 pulses. `GET /candidates` still works.
- **A verdict from an old list can undo `archived`.** ann archives a real burst, and bob's plain
  `rejected` on that candidate gets 200. Nothing then shows that it was ever archived.
- **Ending one's own second look can end another's unawares.** ann keeps (1000, 17, 400, 9), and bob
  later keeps (1010, 17, 410, 12), so they're one event. His `rejected` is refused with only his own
  name. With `ends_follow_up` it ends hers too, and the recording goes.

### Tried, and found right
- Data written by the builds of a32d438, f5e6059 and 6222d33 reads back the same in this one, with its
  claims, events and idempotency keys.
- Four minutes of storms, verdicts and erasures at `256M`, through 40 kills and stops. No acknowledged
  burst was lost, each retried list gave its first `saved`, and memory didn't pile up.
- `GET /events` over 900 recordings of 50,000 pulses took 15 s, and held up no renewal. Its pages are
  right past large events and ties, and while an astronomer judges them.
- Dense pulses with the widest window, and `INTERFERENCE_BEAMS` and `NEAR_TRIALS` up to their largest:
  no list took over 0.5 s. Nor did one for a recording with up to 450,000 rejected pulses.
- README.md's seven calls, odd `DISK_BYTES`, tokens and callers' names, and 9,300 erased recordings of
  1 PB. A data folder that's reached by a link works, and one that's replaced while in use takes no writes.
