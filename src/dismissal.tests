// Which saved pulses are dismissed as interference.
import tasks
import server/scenarios { kill, start }
import ./scenes {
  candidate_ids, decide, interference_at, machine, protectors, pulse_at, pulses_at, record,
  statuses, take_job, with_server,
}

with scenarios

test "a pulse in eight beams is dismissed, but not one in seven, or one a moment later" {
  with_server(() => {
    record("a")
    take_job()
      .finish(interference_at(1000) + [pulse_at(1050), pulse_at(1051)] + pulses_at(5000, beams: 7))
    expect statuses("a")
      == List<Text>.filled(9, "interference") + List<Text>.filled(8, "unresolved")
    expect protectors("a") == 8
  })
}

test "interference is dismissed even if two machines each report half of it at once" {
  with_server(() => {
    record("a")
    jobs = [take_job(50), take_job(50, machine(2))]
    _ = simulate(only: [], () => {
      tasks.map_index(
        2,
        i => jobs[i].finish(pulses_at(1000, beams: 4, from_beam: 4 * i, trial: 50 * i)),
      )
    })

    expect statuses("a") == List<Text>.filled(8, "interference") and protectors("a") == 0
  })
}

test "pulses in different recordings aren't compared" {
  with_server(() => {
    for name in ["a", "ab"] { record(name) }
    (first, second) = (take_job(), take_job())
    second.finish(pulses_at(1000, beams: 4, from_beam: 4))
    first.finish(pulses_at(1000, beams: 4))
    expect protectors("a") == 4 and protectors("ab") == 4
  })
}

test "an astronomer's verdict stands, whether it comes before or after the dismissal" {
  with_server(() => {
    record("a")
    take_job(10).finish([pulse_at(1000)])
    decide(candidate_ids("a")[0], "follow_up")
    take_job(10).finish(interference_at(1001, trial: 10))
    decide(candidate_ids("a")[1], "follow_up")
    take_job(10).finish([pulse_at(1002, trial: 20)])
    expect statuses("a") == List<Text>.filled(2, "follow_up") + List<Text>.filled(8, "interference")
  })
}

test "the operator sets how many beams and how close in time" {
  with_server(() => {
    kill()
    start(["INTERFERENCE_BEAMS=2", "INTERFERENCE_WINDOW_MS=0"])
    record("a")
    take_job().finish(pulses_at(7, beams: 2) + [pulse_at(8)])
    expect statuses("a") == ["interference", "interference", "unresolved"]
  })
}

test "interference dismisses a pulse only within NEAR_TRIALS of it, and stays dismissed" {
  with_server(() => {
    record("a", trials: 1000)
    job = take_job()
    beside = [pulse_at(1001, trial: 50), pulse_at(1002, trial: 51), pulse_at(1003, trial: 400)]
    job.report(interference_at(1000) + beside)
    expect statuses("a")[8..] == ["interference", "unresolved", "unresolved"]

    // A start changes no status, but the next report goes by the new setting.
    (near_trials, last) =
      each((0, "unresolved"), (400, "interference"), (Int.max_value(), "interference"))
    kill()
    start(["NEAR_TRIALS={near_trials}"])
    expect statuses("a")[8..] == ["interference", "unresolved", "unresolved"]
    job.finish([pulse_at(9000)])
    expect statuses("a")[8..] == ["interference", last, last, "unresolved"]
  })
}
