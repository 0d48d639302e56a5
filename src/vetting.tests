import ./candidate { Status }

type Strength = Int where 1 <= it <= 4
type Few = Int where 0 <= it <= 3

data Saved { is_here: Bool, status: Status, snr: Strength }

fn Saved.is_dismissed_here(self) -> Bool { @is_here and @status is :interference }

test "only a recording's weakest dismissed pulses are forgotten, and no more than need be" (
  rows: List<Saved>,
  strengths: List<Strength>,
  kept: Few,
) {
  all = rows + strengths.map(snr => Saved { is_here: true, status: :interference, snr })
  var state = State {}
  for at, row in all {
    state.candidates.insert("{at}", Candidate {
      recording: if row.is_here { "a" } else { "ab" },
      pulse: Pulse { time_ms: at, beam: 0, trial: 0, snr: F64(row.snr) },
      reported_by: "gpu",
      status: row.status,
    })
  }

  dismissed = all.filter(row => row.is_dismissed_here()).map(row => row.snr)
  expect state.dismissed_pulses("a") == dismissed.size
  forget_weakest(edit state, "a", max(dismissed.size - kept, 0))

  var left = List<Strength>()
  for at, row in all {
    is_saved = state.candidates.has("{at}")
    if not row.is_dismissed_here() { expect is_saved } else if is_saved { left.push(row.snr) }
  }

  expect left.sorted() == dismissed.sorted().last_items(kept)
}
