// The routes never break a rule, so these tests do, or nothing would notice if one were weakened.
import server/saved_state
import ./candidate { Pulse, Status }
import ./coverage { Claim, Coverage, Range }
import ./recording { Deletion }

fn fresh() -> Recording {
  Recording { bytes: 1, added_at: Moment.epoch(), coverage: Coverage(Range { from: 0, to: 10 }) }
}

fn claimed() -> Recording {
  var recording = fresh()
  _ = recording.claim_next(Claim { id: "c", machine: "gpu", expires_at: Moment.epoch() }, 10)
  recording
}

fn searched() -> Recording {
  var recording = claimed()
  recording.finish(recording.coverage.claims()[0])
  recording
}

fn released(take recording: Recording) -> Recording {
  var changed = recording
  changed.release(Moment.epoch())
  changed
}

// A State whose recordings are called "0", "1" and so on. A candidate is in the first of them.
fn state_of(recordings: [Recording], status: Status? = none) -> State {
  var state = State {}
  for number, recording in recordings { state.recordings.insert("{number}", recording) }
  if status is some(given) {
    pulse = Pulse { time_ms: 0, beam: 0, trial: 0, snr: 9.0 }
    state.candidates.insert("p", Candidate {
      recording: "0",
      pulse,
      reported_by: "gpu",
      status: given,
    })

    state.refresh_protection("0")
  }

  state
}

// Returns the name of the first rule that a machine's change would break, or "".
fn broken(before: State, after: State) -> Text {
  var tx = saved_state.fake_tx("machine:gpu", Moment.epoch())
  saved_state.run_rules(before, after, edit tx)
  tx.broken_rule.map(error => "{error.text()}") else ""
}

test "a requested search is never forgotten" {
  shorter = Recording { ..fresh(), coverage: Coverage(Range { from: 0, to: 9 }) }
  expect broken(state_of([]), state_of([fresh()])) == ""
  expect broken(state_of([fresh()]), state_of([])).contains("never forgotten")
  expect broken(state_of([fresh()]), state_of([shorter])).contains("never forgotten")
}

test "a claimed recording is never released" {
  after = state_of([released(fresh())])
  expect broken(state_of([fresh()]), after) == ""
  expect broken(state_of([claimed()]), after).contains("a claimed recording")
}

test "a recording with an unresolved candidate is never released" {
  (kept, gone) = ([searched()], [released(searched())])
  expect broken(state_of(kept, :rejected), state_of(gone, :rejected)) == ""
  status: Status = each(:unresolved, :follow_up)
  expect broken(state_of(kept, status), state_of(gone, status)).contains("unresolved candidate")
  expect broken(state_of(kept, status), state_of(gone)).contains("unresolved candidate")
  expect broken(state_of(gone), state_of(gone, status)).contains("unresolved candidate")
}

test "fully searched recordings go first" {
  before = state_of([fresh(), searched()])
  expect broken(before, state_of([fresh(), released(searched())])) == ""
  expect broken(before, state_of([released(fresh()), released(searched())])) == ""
  expect broken(before, state_of([released(fresh()), searched()])).contains("go first")
}

test "a deletion loses exactly what was pending, and is final" {
  (was, now) = each(
    (fresh(), released(searched())),
    (searched(), released(fresh())),
    (fresh(), Recording { ..fresh(), deletion: Deletion { released_at: Moment.epoch() } }),
    (fresh(), Recording { ..released(fresh()), deletion: none }),
    (released(searched()), searched()),
    (released(fresh()), released(searched())),
  )

  expect broken(state_of([was]), state_of([now])).contains("exactly what was pending")
}

test "only an astronomer gives or changes a verdict" {
  rows = [fresh()]
  expect broken(state_of(rows, :unresolved), state_of(rows, :interference)) == ""
  expect broken(state_of(rows, :unresolved), state_of(rows, :rejected)).contains("an astronomer")
  expect broken(state_of(rows, :follow_up), state_of(rows, :interference)).contains("an astronomer")
  expect broken(state_of(rows, :unresolved), state_of(rows)).contains("an astronomer")
}

test "a recording knows whether a candidate protects it" {
  var after = state_of([fresh()], :unresolved)
  after.recordings.put("0", fresh())
  expect broken(state_of([fresh()]), after).contains("knows whether")
}
