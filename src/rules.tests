// The routes never break a rule, so these tests do, or nothing would notice if one were weakened.
import settings
import server/saved_state
import ./candidate { Pulse, Status }
import ./coverage { Claim, Coverage, Range }
import ./interference
import ./neighbors { Reach }
import ./recording { Deletion }

const claim_time = 10m

with settings.Given = settings.give(Policy {
  disk_bytes: 1000,
  claim_time,
  interference: interference.Rule { min_beams: 2, reach: Reach { window_ms: 10, trials: 10 } },
})

fn fresh() -> Recording {
  Recording { bytes: 1, added_at: Moment.epoch(), coverage: Coverage(Range { from: 0, to: 10 }) }
}

// Adds a claim on the next trials, which ends that long after the epoch.
fn claimed(
  take recording: Recording = fresh(),
  machine: Str = "machine:gpu",
  trials: Int = 10,
  lasts: Duration = claim_time,
) -> Recording {
  var changed = recording
  _ = changed.claim_next(Claim { id: machine, machine, expires_at: Moment.epoch() + lasts }, trials)
  changed
}

// Finishes the first claim.
fn searched(take recording: Recording = claimed()) -> Recording {
  var changed = recording
  changed.finish(changed.coverage.claims()[0])
  changed
}

fn released(take recording: Recording) -> Recording {
  var changed = recording
  changed.release(Moment.epoch())
  changed
}

// A State whose recordings are called "0", "1" and so on. A candidate is in the first of them.
fn state_of(recordings: [Recording], status: Status? = none) -> State {
  var state = State {}
  for number, recording in recordings { state.recordings.insert("{number}", recording) }
  if status is some(given) {
    pulse = Pulse { time_ms: 0, beam: 0, trial: 0, snr: 9.0 }
    state.candidates.insert("p", Candidate {
      recording: "0",
      pulse,
      reported_by: "gpu",
      status: given,
    })

    state.refresh_protection("0")
  }

  state
}

// Returns the name of the first rule that a change would break, or "". It's made `at` that long
// after the epoch.
fn broken(before: State, after: State, by: Str = "machine:gpu", at: Duration = 0s) -> Text {
  role = access.Role.from_name(by.cut(':').0) else :machine
  var tx = saved_state.fake_tx(by, Moment.epoch() + at, Int(role))
  saved_state.run_rules(before, after, edit tx)
  tx.broken_rule.map(error => "{error.text()}") else ""
}

test "a requested search is never forgotten" {
  shorter = Recording { ..fresh(), coverage: Coverage(Range { from: 0, to: 9 }) }
  expect broken(state_of([]), state_of([fresh()])) == ""
  expect broken(state_of([fresh()]), state_of([])).contains("never forgotten")
  expect broken(state_of([fresh()]), state_of([shorter])).contains("never forgotten")
}

test "a claim lasts until it expires, or its holder or an astronomer ends it" {
  (held, free) = (state_of([claimed()]), state_of([fresh()]))
  for by in ["machine:gpu", "astronomer:ann"] { expect broken(held, free, by) == "" }
  expect broken(held, free, by: "", at: claim_time) == ""
  expect broken(held, free, by: "", at: claim_time - 1ms).contains("a claim lasts")

  changed = each(fresh(), claimed(trials: 9), claimed(lasts: 1s), claimed(machine: "machine:other"))
  by = each("machine:other", "recorder:dish")
  expect broken(held, state_of([changed]), by).contains("a claim lasts")
}

test "a claim that expired before the start doesn't lapse until it has had its full time" {
  (held, free) = (state_of([claimed(lasts: -1h)]), state_of([fresh()]))
  expect broken(held, free, by: "", at: claim_time - 1ms).contains("a claim lasts")
  expect broken(held, free, by: "", at: claim_time) == ""
}

test "the service may extend a claim to its full time from the start, but not shorten or revive it" {
  (early, extended) = (state_of([claimed(lasts: 1s)]), state_of([claimed()]))
  expect broken(early, extended, by: "") == ""
  expect broken(state_of([claimed(lasts: 1h)]), extended, by: "").contains("a claim lasts")
  expect broken(state_of([fresh()]), extended, by: "").contains("for its caller")

  changed = each(claimed(lasts: 2s), claimed(lasts: 1h), claimed(machine: "machine:other"))
  expect broken(early, state_of([changed]), by: "").contains("a claim lasts")
}

test "a machine that finishes its own claim can't drop its neighbor's" {
  alone = claimed(trials: 5)
  both = claimed(alone, "machine:other")
  expect broken(state_of([both]), state_of([searched(both)])) == ""
  expect broken(state_of([both]), state_of([searched(alone)])).contains("a claim lasts")
}

test "a claim is given or renewed for its caller, and for the full time" {
  before = state_of([each(fresh(), claimed(lasts: 1s))])
  expect broken(before, state_of([claimed()])) == ""
  changed = each(claimed(lasts: claim_time - 1ms), claimed(machine: "machine:other"))
  expect broken(before, state_of([changed])).contains("for the full time")
}

test "only its holder makes a trial searched, and then it stays so" {
  (held, done) = (state_of([claimed()]), state_of([searched()]))
  expect broken(held, done) == ""
  expect broken(held, done, by: "astronomer:ann").contains("makes a trial searched")
  expect broken(held, done, by: "", at: claim_time).contains("makes a trial searched")
  for before in [state_of([]), state_of([fresh()]), state_of([claimed(trials: 9)])] {
    expect broken(before, done).contains("makes a trial searched")
  }

  for undone in [fresh(), claimed(), searched(claimed(trials: 9))] {
    expect broken(done, state_of([undone])).contains("stays so")
  }
}

test "a claimed recording is never released" {
  after = state_of([released(fresh())])
  expect broken(state_of([fresh()]), after) == ""
  expect broken(state_of([claimed()]), after).contains("a claimed recording")
}

test "a recording with an unresolved candidate is never released" {
  (kept, gone) = ([searched()], [released(searched())])
  expect broken(state_of(kept, :rejected), state_of(gone, :rejected)) == ""
  status: Status = each(:unresolved, :follow_up)
  expect broken(state_of(kept, status), state_of(gone, status)).contains("unresolved candidate")
  expect broken(state_of(kept, status), state_of(gone)).contains("unresolved candidate")
  expect broken(state_of(gone), state_of(gone, status)).contains("unresolved candidate")
}

test "fully searched recordings go first" {
  before = state_of([fresh(), searched()])
  expect broken(before, state_of([fresh(), released(searched())])) == ""
  expect broken(before, state_of([released(fresh()), released(searched())])) == ""
  expect broken(before, state_of([released(fresh()), searched()])).contains("go first")
}

test "a deletion loses exactly what was pending, and is final" {
  (was, now) = each(
    (fresh(), released(searched())),
    (searched(), released(fresh())),
    (fresh(), Recording { ..fresh(), deletion: Deletion { released_at: Moment.epoch() } }),
    (fresh(), Recording { ..released(fresh()), deletion: none }),
    (released(searched()), searched()),
    (released(fresh()), released(searched())),
  )

  expect broken(state_of([was]), state_of([now])).contains("exactly what was pending")
}

test "only an astronomer gives or changes a verdict" {
  rows = [fresh()]
  expect broken(state_of(rows, :unresolved), state_of(rows, :interference)) == ""
  expect broken(state_of(rows, :unresolved), state_of(rows, :rejected)).contains("an astronomer")
  expect broken(state_of(rows, :follow_up), state_of(rows, :interference)).contains("an astronomer")
  expect broken(state_of(rows, :unresolved), state_of(rows)).contains("an astronomer")
}

test "a recording knows whether a candidate protects it" {
  var after = state_of([fresh()], :unresolved)
  after.recordings.put("0", fresh())
  expect broken(state_of([fresh()]), after).contains("knows whether")
}
