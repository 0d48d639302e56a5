# Reviews

## 2027-01-09, of c90dac2

Three bugs. A pulse is written (time, beam, trial, S/N), and "send" is `POST /recordings/:name/pulses`.
Settings are the defaults, unless they're given.

### Bugs, worst first

**1. Once the service's own memory or disk is full, a recording with much interference can't be
marked erased, so the telescope gets no room.**
- Input: `STET_MEMORY=512M`, `DISK_BYTES=100000`. Add recordings of 10 bytes, and send each one
  (100 × ⌊n / 8⌋, n mod 8, 5, 9) for n from 0 to 49,999, in lists of 5,000. All are dismissed. Stop when
  lists keep getting 507, which is in the 43rd recording. Ask for 100,000 bytes of room, which releases
  all 43. Then call `PUT /deletions/:name/erased` for each.
- Right: 204, with the bytes freed and the interference forgotten. NOTES.md says that erasures go on
  when the service's disk or memory is full. They're also the only way to get this memory back.
- Seen: all 43 get 507 `memory`, and again 70 s later, and after a restart. `GET /disk` keeps them as
  `released`. A burst of S/N 40 got 507, and so did a new recording after the restart. The erasures
  went through only after a start with more memory. At `1G` all 89 failed, and at `256MB` all 21.
- On a full disk, in a scene with `free_bytes = 0` as in src/reserve.tests: after
  `report_storm(job, thousands: 30)` the release is saved, but the erasure gets 507, and again after ten
  minutes and after a restart. So it does with 40 or 50 thousand. With 20 thousand it gets 204.

**2. A recording that holds 524,288 pulses takes no more, even if nothing protects it, so a burst is
lost.** The service itself has plenty of memory.
- Input: `DISK_BYTES=1000`, `CLAIM_SECONDS=5`, and `a` of 1,000 bytes with trials 0 to 1000. Send
  (10 × n + 1000 × ⌊n / 50,000⌋, 1, 500, 9) for n from 0 to 524,287, as interference in one beam would
  give. An astronomer rejects the event after each 50,000, and at the end. A machine claims `a` and
  reports (5, 17, 100, 40), and then sends it.
- Right: 200, and the burst protects `a`. No limit in NOTES.md applies, and rule 10 says that no amount
  of interference stops a promising pulse. README.md called it proved that a recording is too full only
  if a candidate already protects it.
- Seen: both get 413 `over_memory`, "ask for less at once", for that one pulse, even after a restart.
  The claim lapses, and a request for 1,000 bytes releases `a`.

**3. An outage with no restart, as when the service's process is paused, can cost a machine its claim.**
- Input: `DISK_BYTES=1000`, `CLAIM_SECONDS=2`, and `a` of 1,000 bytes, which a machine claims. Stop the
  server with SIGSTOP for 3 s, while the machine tries to renew each second and times out. A second
  after SIGCONT it reports (1000, 17, 400, 40). The recorder asks for 1,000 bytes, and the machine sends
  its pulse.
- Right: the report gets 200, and `a` stays. Rule 11 says that time when the service is down never
  costs a machine its claim. README.md promises that only after a start, so the owner may prefer to
  narrow the rule.
- Seen, in 3 runs of 12: the report gets 409 `no_claim`, `a` is released, and the pulse gets 409
  `released`. It also got `no_claim` in the one run where no renewal was tried during the pause.

### Gaps for the owner to decide
Each follows README.md or NOTES.md, and was seen to happen.
- **A burst that's sent after its recording's release is kept nowhere.** That's NOTES.md's open question.
- **A strong burst beside weak interference leaves no trace.** (1040, 17, 440, 100) is dismissed with
  seven beams at (1000, b, 400, 7). The recording can go at once, and its erasure forgets the burst.
- **A recording with 50,000 unresolved pulses refuses a burst, and doesn't remember that.** If they're
  rejected and the claim lapses before the machine tries again, the recording is released. README.md
  doesn't tell a machine what to do on `too_many_pulses`. The eighth beam that would dismiss some of
  those pulses is refused too.
- **A repeat is ignored however much stronger it is.** Once (1000, 17, 400, 6) has been rejected,
  (1000, 17, 400, 40) from another machine gives `saved` 0, and the recording is released.
- **Three claims that lapse together set a sound recording back,** as when one host with three GPUs
  dies. One with 30 of 1,000 trials left then waited behind each of five new recordings.
- **A release can lose far more than it must.** For 100 bytes, it gave up 100 recordings of 1 byte and
  999 trials each, and spared one of 100 bytes and 1,000 trials.
- **`follow_up` on an event of 250,000 rejected pulses gets 413.** On one of 200,000 it works.

### Tried, and found right
- 150 random nights of 250 steps on the built server, against a model written for this review. They
  covered the queue, ranges, dismissal, events, verdicts, late pulses, releases, erasures, paging, ties,
  and kills with changed settings.
- Strangers and wrong roles, repeated idempotency keys, the ends of the numbers' ranges, and odd names
  and cursors. A repeat of a room request that lists 30,000 recordings gets 409 `already_done` and not
  its first answer, but asking again without the key is harmless.
- 400 races between a pulse, a claim and a release. Twelve storms at once, and 24 calls of `GET /events`
  over 1.5 million pulses while machines worked. Releasing 100,000 recordings took 1.2 s.
- A second server on the same data is refused. So is a journal that's cut short after a clean stop. One
  that's cut after a kill is taken for a torn write, and the log says so.
