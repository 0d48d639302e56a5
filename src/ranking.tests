import ./candidate { Candidate, Pulse }
import ./coverage { Coverage, Range }
import ./recording { Recording }

type Few = Int where 0 <= it <= 3
type Limit = Int where 1 <= it <= 4

// The pulses of one recording and second are in one event.
data Drawn { recording: Few, second: Few, snr: Limit, is_rejected: Bool }

fn state_of(drawn: [Drawn]) -> State {
  var state = State {}
  for name in 0..4 {
    coverage = Coverage(Range { from: 0, to: 1 })
    state.recordings.insert("{name}", Recording { bytes: 1, added_at: Moment.epoch(), coverage })
  }

  for at, each in drawn {
    state.candidates.insert(at.zero_pad(5), Candidate {
      recording: "{each.recording}",
      pulse: Pulse { time_ms: each.second * 1000, beam: at, trial: 0, snr: F64(each.snr) },
      reported_by: "gpu",
      status: if each.is_rejected { :rejected } else { :unresolved },
    })
  }

  state
}

fn peaks(state: State, from: Str, limit: Int, steps: Int = max_steps) -> Page<Text> {
  page(
    state,
    :unresolved,
    Reach { window_ms: 0, trials: 0 },
    from,
    limit,
    event => copy event.peak().id,
    steps,
  )
}

test "pages have every event once, strongest first, however soon the walk is given up" (
  drawn: List<Drawn>,
  limit: Limit,
  steps: Few,
) {
  var strongest = Map<(Int, Int), (Int, Text)>()
  for at, each in drawn {
    key = (Int(each.recording), Int(each.second))
    if not each.is_rejected and each.snr > (strongest.get(key)?.0 else 0) {
      strongest[key] = (each.snr, at.zero_pad(5))
    }
  }

  expected = strongest.values().sorted().reversed().map(peak => copy peak.1)
  state = state_of(drawn)
  for most in [Int(steps), max_steps] {
    var from = "", left = copy expected
    loop {
      found = peaks(state, from, limit, most)
      expect found.items == left.first_items(limit)
      expect (found.next is none) == (left.size <= limit)
      from = found.next else break
      left = left.split_off(limit)
    }
  }
}

test "a cursor that isn't this list's gets the first page" {
  state = state_of([Drawn { recording: 0, second: 0, snr: 1, is_rejected: false }])
  expect peaks(state, "unresolved.1.0", 1).items.is_empty()
  for from in ["rejected.1.0", "unresolved.-1.0", "unresolved.1", "unresolved.1.0.0", "..", "x"] {
    expect peaks(state, from, 1).items == ["00000"]
  }
}
