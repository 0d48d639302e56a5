import tasks
import server/scenarios { kill, start }
import ./scenes {
  astronomer, candidate_ids, column, decide, interference_at, machine, protectors, pulse_at,
  pulses_at, record, refusal, report_storm, statuses, take_job, to_erase, trials_of, with_server,
}

with scenarios

test "candidates are listed by time in a recording, and strongest first by status" {
  with_server(() => {
    for name in ["a", "ab"] { record(name) }
    take_job().finish([pulse_at(900, snr: 8.25), pulse_at(20, snr: 100.5)])
    take_job().finish([pulse_at(20, snr: 12.0)])
    expect column("/recordings/a/candidates", "pulse.time_ms") == ["20", "900"]
    expect column("/candidates", "pulse.snr") == ["100.5", "12", "8.25"]

    decide(candidate_ids("ab")[0], "follow_up")
    expect column("/candidates", "recording") == ["a", "a"]
    expect column("/candidates?status=follow_up", "judged_by") == ["astronomer:ann"]
    expect astronomer().get("/recordings/b/candidates").status() == 404
  })
}

test "a pulse outlasts its claim, and keeps its verdict when it's found again" {
  with_server(() => {
    record("a")
    first = take_job()
    first.report([pulse_at(5), pulse_at(5)])
    first.give_back()
    decide(candidate_ids("a")[0], "rejected")
    take_job().finish([pulse_at(5)])
    expect statuses("a") == ["rejected"]
  })
}

test "a report with a pulse from outside its claim saves nothing" {
  with_server(() => {
    record("a")
    report = take_job(10).try_report([pulse_at(0, trial: 9), pulse_at(0, trial: 10)])
    expect refusal(report) == "400 not_claimed"
    expect statuses("a").is_empty() and trials_of("a") == " | 0-100 | "
  })
}

test "a pulse in eight beams is dismissed, but not one in seven, or one a moment later" {
  with_server(() => {
    record("a")
    take_job()
      .finish(interference_at(1000) + [pulse_at(1050), pulse_at(1051)] + pulses_at(5000, beams: 7))
    expect statuses("a")
      == List<Text>.filled(9, "interference") + List<Text>.filled(8, "unresolved")
    expect protectors("a") == 8
  })
}

test "interference is dismissed even if two machines each report half of it at once" {
  with_server(() => {
    record("a")
    jobs = [take_job(50), take_job(50, machine(2))]
    _ = simulate(only: [], () => {
      tasks.map_index(
        2,
        i => jobs[i].finish(pulses_at(1000, beams: 4, from_beam: 4 * i, trial: 50 * i)),
      )
    })

    expect statuses("a") == List<Text>.filled(8, "interference") and protectors("a") == 0
  })
}

test "pulses in different recordings aren't compared" {
  with_server(() => {
    for name in ["a", "ab"] { record(name) }
    (first, second) = (take_job(), take_job())
    second.finish(pulses_at(1000, beams: 4, from_beam: 4))
    first.finish(pulses_at(1000, beams: 4))
    expect protectors("a") == 4 and protectors("ab") == 4
  })
}

test "an astronomer's verdict stands, whether it comes before or after the dismissal" {
  with_server(() => {
    record("a")
    take_job(10).finish([pulse_at(1000)])
    decide(candidate_ids("a")[0], "follow_up")
    take_job(10).finish(interference_at(1001, trial: 10))
    decide(candidate_ids("a")[1], "follow_up")
    take_job(10).finish([pulse_at(1002, trial: 20)])
    expect statuses("a") == List<Text>.filled(2, "follow_up") + List<Text>.filled(8, "interference")
  })
}

test "the operator sets how many beams and how close in time" {
  with_server(() => {
    kill()
    start(["INTERFERENCE_BEAMS=2", "INTERFERENCE_WINDOW_MS=0"])
    record("a")
    take_job().finish(pulses_at(7, beams: 2) + [pulse_at(8)])
    expect statuses("a") == ["interference", "interference", "unresolved"]
  })
}

test "interference dismisses a pulse only within NEAR_TRIALS of it, and stays dismissed" {
  with_server(() => {
    record("a", trials: 1000)
    job = take_job()
    beside = [pulse_at(1001, trial: 50), pulse_at(1002, trial: 51), pulse_at(1003, trial: 400)]
    job.report(interference_at(1000) + beside)
    expect statuses("a")[8..] == ["interference", "unresolved", "unresolved"]

    // A start changes no status, but the next report goes by the new setting.
    (near_trials, last) =
      each((0, "unresolved"), (400, "interference"), (Int.max_value(), "interference"))
    kill()
    start(["NEAR_TRIALS={near_trials}"])
    expect statuses("a")[8..] == ["interference", "unresolved", "unresolved"]
    job.finish([pulse_at(9000)])
    expect statuses("a")[8..] == ["interference", last, last, "unresolved"]
  })
}

test "a pulse that follows a storm of interference still protects its recording" {
  set_time_limit(120s)
  with_server(() => {
    record("a", bytes: 1000)
    job = take_job()
    report_storm(job, thousands: each(50, 55))

    job.finish(interference_at(8_000_000) + [pulse_at(9_000_000, snr: 80.0)])
    expect column("/candidates", "pulse.snr") == ["80"]
    expect to_erase(1).is_empty()
  })
}

test "a recording that 50,000 candidates protect takes no new pulse until one is resolved" {
  set_time_limit(120s)
  with_server(() => {
    record("a")
    job = take_job()
    for from in 0..50_000 by 5000 { job.report(List.filled_by(5000, i => pulse_at(from + i))) }

    expect refusal(job.try_report([pulse_at(50_000)])) == "409 too_many_pulses"

    // The first pulse that's at fault decides the refusal.
    (extra, stray) = (pulse_at(50_000), pulse_at(0, trial: 100))
    expect refusal(job.try_report([extra, stray])) == "409 too_many_pulses"
    expect refusal(job.try_report([stray, extra])) == "400 not_claimed"
    expect trials_of("a") == " | 0-100 | "
    job.report([pulse_at(0)])

    decide(candidate_ids("a")[0], "rejected")
    job.finish([pulse_at(50_000)])
    expect protectors("a") == 50_000
  })
}
