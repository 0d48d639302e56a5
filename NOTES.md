# Notes

## Open questions
None.

## What must always hold
1. A recording is never released for deletion while a machine has a claim on it.
2. A recording is never released for deletion while it holds an unresolved candidate, and a released
   one never gains one.
3. No search is given up while a fully searched recording could go instead.
4. A recording's searched, pending and abandoned ranges cover the requested range exactly, without
   overlap.
5. Each deletion tells us exactly which searches were lost, and that record never changes.
6. A pulse is dismissed as interference only if it and its own neighbors were seen in many
   directions, and never against an astronomer's verdict.
7. What the service has acknowledged survives a crash.
8. A claim lasts until its holder or an astronomer ends it, or it goes a whole `CLAIM_SECONDS`
   without a report from its holder that got 200, 503 or 507. Any other refusal keeps nothing, and
   nor does a repeat under the same `Idempotency-Key` that gets its first answer. The exception is a
   503 from an overloaded service that never began to handle the report.
9. A trial becomes searched only when the machine that holds it finishes it, and then stays searched.
10. While the service has room, no amount of interference, dismissed or judged, stops a promising
    pulse from protecting its recording.
11. Time when the service is down, or paused for more than two seconds, never costs a machine its
    claim.
12. A second look ends only when an astronomer says that they mean to end it.
13. One claim's range that keeps failing never keeps a lone machine from the trials above it.
14. No more dismissed pulses are forgotten than need be.
15. Pulses never use the store's reserve, except that the one change which fills the service's disk
    may, if it forgets more dismissed pulses than it adds.
16. Interference that's more than `NEAR_TRIALS` from a pulse never gets that pulse dismissed.
17. Every candidate is in exactly one event, whatever order the reports came in.
18. A verdict on an event changes exactly the candidates that the event had when the astronomer was
    shown it, or changes nothing.
19. A pulse that's sent without a claim counts exactly as one from a report does. So what these notes
    say of a report's pulses holds for it too.
20. Sending pulses without a claim never changes which trials are searched, or any machine's claim.
21. No amount of interference keeps a recording's erasure from being recorded.
22. A silent machine's claim lapses, however often the service is paused, and however much other
    machines renew on a full disk. It waits only while the service can't save a lapse.

## Other rules
- A claim lapses within seconds of the end of its time. That may be after the `expires_at` that's
  shown, which leaves out reports that weren't saved. If the service has begun to handle a report by
  then, the claim waits for it, and lasts a whole `CLAIM_SECONDS` from its answer.
- A report that the service has to stop partway keeps its claim too, whatever status it gets.
- A pause gives each claim a whole `CLAIM_SECONDS`. Once the claim is past the time that it would have
  had, further pauses only stop its clock. Anything that freezes the service for over two seconds,
  such as a slow disk, may count as a pause.
- No claim lapses sooner than `CLAIM_SECONDS` after the latest start, even if the clock is set back.
- A start never shortens a claim. If `CLAIM_SECONDS` has been lowered, the claim's next renewal gives
  it the new time, and until then a pause doesn't add to it. Time that wasn't saved, whether it's from
  a start, a pause or a refused report, holds until the next start.
- Each three claims in a row that are given back or lapse move a recording behind those with fewer
  failures, so that a damaged file can't keep every machine busy. A finished claim clears the count.
- A recording has at most 256 claims at a time. Further machines are sent to the next recording.
- A recording holds every sky direction, so pulses are only compared within one. A telescope that
  writes a file for each beam should register the set as one recording.
- An unresolved pulse protects its recording however weak it is, so the machines should apply their
  own threshold before they report.
- A start changes no status. Events follow new settings at once, but a recording's unresolved pulses
  are only tested against them at its next report that has a pulse. What's dismissed stays so.
- A pulse that's reported later never inherits a verdict.
- An event's id is tested before `ends_follow_up`, the recording's release and the service's disk.
- A pulse with the same time, beam and trial as one that's already saved is ignored.
- A report has at most 5,000 pulses. While 50,000 candidates protect a recording, a report with a
  new pulse is refused whole, so its trials stay pending.
- A recording keeps its 50,000 strongest dismissed pulses, and those that its latest report dismissed.
  The rest are forgotten, so they can't be overruled, and no longer count against other pulses.
- A verdict on an event isn't held to those two limits, any more than one on a candidate is. Judged
  events can go on merging. Changing the verdict on one holds up other writes for about a second for
  each 100,000 pulses, and past several hundred thousand it may get 413, and then changes nothing.
- A recording that would overfill the disk is refused, and a name is never used twice.
- A second `follow_up` takes over the first, so a refusal names the astronomer who gave the latest.
  For an event, it names the one who kept the peak.
- A protected, fully searched recording doesn't hold back the partly searched ones.
- A fully searched recording goes in its turn, even if the next would have made the room by itself.
- Each partly searched recording is judged by itself, so a release can lose more trials than it must.
- Release is final. After it, a verdict can no longer be `follow_up`, and a burst gets 409 `released`.
- When a recording is erased, the pulses that were dismissed as interference are forgotten. A full or
  busy service does that later, by itself, and until then they're listed and count as neighbors. Its
  verdicts and its deletion record are kept for good.
- Interference that's sent for an erased recording counts in `saved`, and is forgotten at once.
- Pulses that are sent without a claim get `not_requested` before `too_many_pulses` or `released`, and
  any of those before 507.
- When the service's own disk or memory is full, writes get 507. Releases, erasures, lapses and
  `follow_up` verdicts go on while the store's small reserve lasts. So does saving the time that a
  start gives claims. Renewals with no pulses may use about a fifth of it between
  starts, and then get 507 too.
- A `follow_up` on an event of more than a hundred or so pulses may not fit in that reserve, and then
  gets 507. One on a single candidate, such as its peak, keeps the recording just as well.
