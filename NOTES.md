# Notes

## Open questions
None.

## What must always hold
1. A recording is never released for deletion while it's claimed, or holds an unresolved or follow-up
   candidate, and a released one never gains either.
2. No search is given up while a fully searched recording could go instead.
3. A recording's searched, pending and abandoned ranges cover the requested range exactly, without
   overlap.
4. Each deletion tells us exactly which searches were lost, and that record never changes.
5. A trial becomes searched only when the machine that holds it finishes it, and then stays searched.
6. A claim lasts until its holder or an astronomer ends it, or its holder has been silent for a whole
   `CLAIM_SECONDS`. It then lapses within seconds, unless the service can't save a lapse.
   - **Reports.** One from the holder that gets 200, 503 or 507 keeps the claim, and so does one that
     the service has to stop partway, whatever its status. The claim waits for a report that's being
     handled, and its time runs from the answer. No other refusal keeps it. Nor does a repeat that
     gets its first answer, or a 503 from an overloaded service that never began to handle the report.
   - **Starts.** Time when the service is down never costs a machine its claim. None lapses sooner than
     `CLAIM_SECONDS` after the latest start, even if the clock is set back. A start never shortens a
     claim: a lower `CLAIM_SECONDS` applies from its next renewal, and until then a pause adds nothing.
   - **Pauses.** Nor does a pause cost a claim. That's anything that freezes the service for over two
     seconds, such as a slow disk. It gives each claim a whole `CLAIM_SECONDS`. Once the claim is past
     the time that it would have had, further pauses only stop its clock.
   - **Silence.** A silent machine's claim does lapse, however often the service is paused, and however
     much other machines renew on a full disk.
   - Time that wasn't saved, from a report, a start or a pause, holds until the next start.
7. One claim's range that keeps failing never keeps a lone machine from the trials above it.
8. A pulse that's sent without a claim counts exactly as one from a report does, in all of these
   notes. Sending it never changes which trials are searched, or any machine's claim.
9. A pulse is dismissed as interference only if it and its own neighbors were seen in many
   directions, so never for interference that's more than `NEAR_TRIALS` away. It's never dismissed
   against an astronomer's verdict.
10. No amount of interference, dismissed or judged, keeps an erasure from being recorded. While the
    service has room, none stops a promising pulse from protecting its recording.
11. No more dismissed pulses are forgotten than need be.
12. Every candidate is in exactly one event, whatever order the reports came in.
13. A verdict on an event changes exactly the candidates that the event had when the astronomer was
    shown it, or changes nothing.
14. A second look ends only when an astronomer says that they mean to end it.
15. Pulses never use the store's reserve, except that the one change which fills the service's disk
    may, if it forgets more dismissed pulses than it adds.
16. What the service has acknowledged survives a crash.

## Other rules
**Recordings and claims**
- A recording that would overfill the disk is refused, and a name is never used twice.
- A recording has at most 256 claims at a time. Further machines are sent to the next recording.
- Each three claims in a row that are given back or lapse, even together, move a recording behind
  those with fewer failures, so that a damaged file can't keep every machine busy. A finished claim
  clears the count.
- A protected, fully searched recording doesn't hold back the release of partly searched ones. Each of
  those is weighed by itself, so a release can lose more trials than it must.

**Pulses**
- A recording holds every sky direction, so pulses are only compared within one. A telescope that
  writes a file for each beam should register the set as one recording.
- An unresolved pulse protects its recording however weak it is, so the machines should apply their
  own threshold before they report.
- New settings apply to a recording's unresolved pulses at its next report that has a pulse, and not
  at the start. What's dismissed stays so.
- A report has at most 5,000 pulses. While 50,000 candidates protect a recording, a report with a
  new pulse is refused whole, so its trials stay pending. Verdicts can take it past that number.
- A report gets `not_claimed` or `too_many_pulses` for the first of its pulses that's at fault. Pulses
  that are sent without a claim get `not_requested` before `too_many_pulses` or `released`. Any of
  those comes before 507.
- A recording keeps its 50,000 strongest dismissed pulses, and those that its latest report dismissed.
  The rest are forgotten, so they can't be overruled, and no longer count against other pulses.
- An erased recording's dismissed pulses are listed, and count as neighbors, until they have been
  forgotten. Interference that's sent for it counts in `saved`, and is forgotten at once.

**Verdicts**
- A pulse that's reported later never inherits a verdict.
- A second `follow_up` takes over the first, so a refusal names the astronomer who gave the latest.
  For an event, it names the one who kept the peak.
- Once a recording is released, `follow_up` on its candidates gets 409 `released`.
- An event's id is tested before `ends_follow_up`, the recording's release and the service's disk.

**When the service's own disk or memory is full**
- Writes get 507. Releases, erasures, lapses and `follow_up` verdicts go on while the store's reserve
  lasts, and so does saving the time that a start gives claims.
- Renewals with no pulses may use about a fifth of the reserve, and then get 507 too. They have that
  share again after a start, or once a report has been saved without it.
- A `follow_up` on an event of more than a hundred or so pulses may not fit in the reserve, and then
  gets 507. One on a single candidate, such as its peak, keeps the recording just as well.
