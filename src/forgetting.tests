// Which dismissed pulses are forgotten and when, and that they never hold up an erasure.
import server/scenarios { becomes_true, power_loss, start, wait }
import ./candidate { Candidate, Pulse, Status }
import ./scenes {
  astronomer, candidate_ids, column, decide, free_space, interference_at, protectors, pulse_at,
  record, report_interference, report_storm, standing_of, statuses, take_job, to_erase, try_erased,
  try_send, whole_column, with_server,
}

with scenarios

// Too many dismissed pulses

type Strength = Int where 1 <= it <= 4
type Few = Int where 0 <= it <= 3

data Saved { is_here: Bool, status: Status, snr: Strength }

fn Saved.is_dismissed_here(self) -> Bool { @is_here and @status is :interference }

test "only a recording's weakest dismissed pulses are forgotten, and no more than need be" (
  rows: List<Saved>,
  strengths: List<Strength>,
  kept: Few,
) {
  all = rows + strengths.map(snr => Saved { is_here: true, status: :interference, snr })
  var state = State {}
  for at, row in all {
    state.candidates.insert("{at}", Candidate {
      recording: if row.is_here { "a" } else { "ab" },
      pulse: Pulse { time_ms: at, beam: 0, trial: 0, snr: F64(row.snr) },
      reported_by: "gpu",
      status: row.status,
    })
  }

  dismissed = all.filter(row => row.is_dismissed_here()).map(row => row.snr)
  expect state.dismissed_pulses("a") == dismissed.size
  forget_weakest(edit state, "a", max(dismissed.size - kept, 0))

  var left = List<Strength>()
  for at, row in all {
    is_saved = state.candidates.has("{at}")
    if not row.is_dismissed_here() { expect is_saved } else if is_saved { left.push(row.snr) }
  }

  expect left.sorted() == dismissed.sorted().last_items(kept)
}

test "past 50,000 dismissed pulses the weakest are forgotten, and no longer count against others" {
  set_time_limit(120s)
  with_server(() => {
    record("a")
    job = take_job()
    report_storm(job, thousands: 50)
    weak = interference_at(8_000_000).map(pulse => Pulse { ..pulse, snr: 6.0 })
    job.report(weak)
    expect protectors("a") == 0

    job.finish([pulse_at(0, beam: 40), pulse_at(8_000_000, beam: 40)])
    expect column("/candidates", "pulse.time_ms") == ["8000000"]
  })
}

test "no more dismissed pulses are forgotten than need be" {
  set_time_limit(120s)
  with_server(() => {
    record("a", bytes: 1000)
    job = take_job()
    report_storm(job, thousands: 50)
    weak = interference_at(8_000_000).map(pulse => Pulse { ..pulse, snr: 6.0 })
    job.report(weak)

    job.finish(List.filled_by(100, i => pulse_at(9_000_000 + i * 1000)))
    strengths = whole_column("/candidates?status=interference&limit=200", "pulse.snr")
    expect strengths.size == 50_000 and strengths.all(snr => snr == "9")
  })
}

// Erased recordings

test "an erased recording's interference is forgotten, but not its verdicts" {
  with_server(() => {
    record("a", bytes: 500)
    take_job().finish(interference_at(0) + [pulse_at(500)])
    decide(candidate_ids("a")[8], "archived")
    expect to_erase(1000) == ["a"]
    record("ab", bytes: 500)
    take_job().finish(interference_at(0))

    expect try_erased("a").status() == 204
    expect statuses("a") == ["archived"] and statuses("ab").size == 8
  })
}

// Adds a searched recording, with that many pulses of interference.
fn record_interference(name: Str, pulses: Int, bytes: Int = 1) {
  record(name, bytes, trials: 1000)
  job = take_job()
  report_interference(job, pulses)
  job.finish()
}

test "a full disk records an erasure, and its interference goes once there's room" {
  set_time_limit(120s)
  with_server(() => {
    record_interference("a", pulses: each(30_000, 50_000), bytes: 900)
    free_space(0)
    expect to_erase(1000) == ["a"]
    expect try_erased("a").status() == 204
    expect astronomer().get("/disk").int_at("free") == 1000

    power_loss()
    start([])
    expect astronomer().get("/disk").int_at("free") == 1000
    free_space()
    expect becomes_true(30s, () => statuses("a").is_empty())
  })
}

// Returns whether each erasure was recorded, on a disk with that many bytes free.
fn erase_all(pulses: [Int], free_bytes: Int, between: Between) -> List<Bool> {
  var recorded = List<Bool>()
  with_server(() => {
    for number, count in pulses { record_interference("r{number}", count) }
    released = to_erase(1000)
    free_space(free_bytes)
    for name in released {
      recorded.push(try_erased(name).status() == 204)
      match between {
        :nothing => {}
        :time => wait(20s)
        :restart => start([])
        :late_pulses => _ = try_send(name, interference_at(9_000_000))
      }
    }

    expect astronomer().get("/disk").int_at("released") == recorded.count(each => not each)
    free_space()
    expect becomes_true(30s, () => column("/candidates?status=interference", "id").is_empty())
  })

  recorded
}

type Between = nothing | time | restart | late_pulses

// The store's reserve can forget about 25,000 pulses, whether that's at once or a few at a time.
test "however interference is spread, a full disk records the erasures that it would without any" {
  set_time_limit(120s)
  pulses: List<Int> = each([26_000, 8, 0], List.filled(10, 3000), [20_000, 4000, 2000, 800, 8])
  (free_bytes, between): (Int, Between) =
    each((0, :nothing), (0, :time), (100_000, :restart), (0, :late_pulses))
  expect erase_all(pulses, free_bytes, between)
    == erase_all(pulses.map(_ => 0), free_bytes, between)
}

test "whatever fails, an erasure that was answered holds, and its interference goes unasked" {
  with_server(() => {
    record_interference("a", pulses: 1008)
    expect to_erase(1000) == ["a"]
    reply = simulate(() => try_erased("a"))

    is_erased = standing_of("a") == "erased"
    if reply.end is :status(204) { expect is_erased }
    wait(10s)
    expect statuses("a").is_empty() == is_erased
  })
}
