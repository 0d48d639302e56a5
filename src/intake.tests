// Which pulses are saved. Those sent without a claim count as a report's do, and search nothing.
import tasks
import server/scenarios { kill, start, wait }
import ./scenes {
  astronomer, candidate_ids, column, decide, decide_event, event_ids, interference_at, machine,
  protectors, pulse_at, pulses_at, ranges_at, record, recorder, refusal, report_storm, run_for,
  send, standing_of, statuses, take_job, to_erase, trials_of, try_erased, try_event_verdict,
  try_room, try_send, with_server,
}

with scenarios

// Pulses in reports

test "a pulse outlasts its claim, and keeps its verdict when it's found again" {
  with_server(() => {
    record("a")
    first = take_job()
    first.report([pulse_at(5), pulse_at(5)])
    first.give_back()
    decide(candidate_ids("a")[0], "rejected")
    take_job().finish([pulse_at(5)])
    expect statuses("a") == ["rejected"]
  })
}

test "a report with a pulse from outside its claim saves nothing" {
  with_server(() => {
    record("a")
    report = take_job(10).try_report([pulse_at(0, trial: 9), pulse_at(0, trial: 10)])
    expect refusal(report) == "400 not_claimed"
    expect statuses("a").is_empty() and trials_of("a") == " | 0-100 | "
  })
}

test "a pulse that follows a storm of interference still protects its recording" {
  set_time_limit(120s)
  with_server(() => {
    record("a", bytes: 1000)
    job = take_job()
    report_storm(job, thousands: each(50, 55))

    job.finish(interference_at(8_000_000) + [pulse_at(9_000_000, snr: 80.0)])
    expect column("/candidates", "pulse.snr") == ["80"]
    expect to_erase(1).is_empty()
  })
}

test "a recording that 50,000 candidates protect takes no new pulse until one is resolved" {
  set_time_limit(120s)
  with_server(() => {
    record("a")
    job = take_job()
    for from in 0..50_000 by 5000 { job.report(List.filled_by(5000, i => pulse_at(from + i))) }

    expect refusal(job.try_report([pulse_at(50_000)])) == "409 too_many_pulses"

    // The first pulse that's at fault decides the refusal.
    (extra, stray) = (pulse_at(50_000), pulse_at(0, trial: 100))
    expect refusal(job.try_report([extra, stray])) == "409 too_many_pulses"
    expect refusal(job.try_report([stray, extra])) == "400 not_claimed"
    expect trials_of("a") == " | 0-100 | "
    job.report([pulse_at(0)])

    decide(candidate_ids("a")[0], "rejected")
    job.finish([pulse_at(50_000)])
    expect protectors("a") == 50_000
  })
}

// Pulses that are sent without a claim

// The recording "a" fills the disk, and has trials 100 to 1000.
fn with_recording(scene: fn()) {
  with_server(() => {
    body = `{"name":"a","bytes":1000,"trials":{"from":100,"to":1000}}`
    expect recorder().post("/recordings", body).status() == 201
    scene()
  })
}

fn claims() -> Text { astronomer().get("/recordings/a").json_at("claims") }

test "a burst whose claim has lapsed is sent, and protects its recording" {
  with_recording(() => {
    job = take_job(400)
    run_for(11m)
    pulses = [pulse_at(1000, 17, 400, 40.0), pulse_at(1010, 18, 410, 12.0)]
    expect refusal(job.try_report(pulses)) == "409 no_claim"
    expect send("a", pulses) == 2

    kill()
    start([])
    expect column("/events", "pulses") == ["2"]
    expect column("/events", "peak.reported_by") == ["machine:gpu1"]
    expect standing_of("a") == "protected"
      and claims() == "[]"
      and trials_of("a") == " | 100-1000 | "
    expect to_erase(1000).is_empty()

    decide_event(event_ids("a")[0], "rejected")
    expect to_erase(1000) == ["a"]
    expect ranges_at(astronomer().get("/deletions/a"), "lost") == "100-1000"
  })
}

test "a repeat isn't counted, and keeps its verdict and its first machine" {
  with_recording(() => {
    first = pulse_at(1000, 17, 400, 9.0)
    expect send("a", [first, first]) == 1
    decide(candidate_ids("a")[0], "rejected")
    expect send("a", [first, pulse_at(1010, 17, 410, 40.0)], machine(2)) == 1
    expect statuses("a") == ["rejected", "unresolved"]
    expect column("/recordings/a/candidates", "reported_by") == ["machine:gpu1", "machine:gpu2"]
  })
}

test "a repeat of a rejected pulse is ignored, however much stronger it is" {
  with_server(() => {
    record("a", bytes: 1000, trials: 1000)
    expect send("a", [pulse_at(1000, 17, 400, 6.0)], machine(2)) == 1
    decide(candidate_ids("a")[0], "rejected")
    expect send("a", [pulse_at(1000, 17, 400, 40.0)]) == 0

    expect column("/recordings/a/candidates", "pulse.snr") == ["6"]
    expect column("/recordings/a/candidates", "reported_by") == ["machine:gpu2"]
    expect statuses("a") == ["rejected"] and to_erase(1000) == ["a"]
  })
}

test "a pulse that's sent counts against its neighbors from a report" {
  with_recording(() => {
    take_job(by: machine(2)).finish(List.filled_by(7, beam => pulse_at(1000, beam, 100, 8.0)))
    expect standing_of("a") == "protected"
    expect send("a", [pulse_at(1050, 7, 150, 9.0)]) == 1
    expect statuses("a") == List<Text>.filled(8, "interference")
      and standing_of("a") == "fully_searched"
  })
}

test "sending pulses leaves a claim as it was, even the sender's own" {
  with_recording(() => {
    job = take_job(400, machine(2))
    held = claims()
    wait(1m)
    expect send("a", [pulse_at(1000, 17, 400, 40.0)]) == 1
    expect send("a", [pulse_at(5000, 3, 900, 9.0)], machine(2)) == 1
    expect claims() == held and trials_of("a") == " | 100-1000 | "

    job.finish([pulse_at(1000, 17, 400, 40.0)])
    expect trials_of("a") == "100-500 | 500-1000 | " and candidate_ids("a").size == 2
  })
}

test "sending pulses doesn't clear a recording's failures, or move where its claims resume" {
  with_server(() => {
    record("damaged", trials: 10)
    for _ in 0..3 { take_job(2).give_back() }
    record("sound", trials: 100)
    expect send("damaged", interference_at(0)) == 8

    expect take_job().recording == "sound"
    expect take_job().trials == "6-10"
  })
}

test "a pulse that's sent puts its event's id out of date" {
  with_recording(() => {
    expect send("a", [pulse_at(1000, 17, 400, 9.0)]) == 1
    listed = event_ids("a")[0]
    expect send("a", [pulse_at(1010, 17, 410, 40.0)]) == 1
    expect refusal(try_event_verdict(listed, "rejected")) == "409 event_changed"
    expect statuses("a") == ["unresolved", "unresolved"]
  })
}

test "only a machine sends pulses, for requested trials, and a refusal saves none" {
  with_recording(() => {
    expect send("a", [pulse_at(1000, 1, 100, 9.0), pulse_at(1000, 1, 999, 9.0)]) == 2
    good = pulse_at(2000, 1, 500, 9.0)
    for trial in [1000, 99] {
      expect refusal(try_send("a", [good, pulse_at(2000, 1, trial, 9.0)])) == "400 not_requested"
    }

    expect try_send("a", List.filled_by(5001, n => pulse_at(n, 1, 500))).status() == 400
    expect try_send("b", [good]).status() == 404 and try_send("b", []).status() == 404
    for caller in [astronomer(), recorder()] {
      expect refusal(try_send("a", [good], caller)) == "403 wrong_role"
    }

    expect send("a", []) == 0
    expect candidate_ids("a").size == 2
  })
}

test "while 50,000 candidates protect a recording, only repeats can be sent" {
  set_time_limit(120s)
  with_recording(() => {
    for from in 0..50_000 by 5000 {
      expect send("a", List.filled_by(5000, n => pulse_at(10 * (from + n), 1, 500, 9.0))) == 5000
    }

    extra = pulse_at(5, 2, 500, 9.0)
    expect refusal(try_send("a", [extra])) == "409 too_many_pulses"
    expect refusal(try_send("a", [extra, pulse_at(5, 2, 99)])) == "400 not_requested"
    expect send("a", [pulse_at(0, 1, 500, 9.0)]) == 0
  })
}

test "a released recording refuses a list with a pulse that would be unresolved, erased or not" {
  with_recording(() => {
    known = pulse_at(1000, 17, 400, 9.0)
    take_job(400).finish([known])
    decide(candidate_ids("a")[0], "rejected")
    expect to_erase(1000) == ["a"]
    if each(false, true) { expect try_erased("a").status() == 204 }
    (was, deletion) = (standing_of("a"), astronomer().get("/deletions/a").body)

    late = pulse_at(5000, 3, 900, 40.0)
    expect refusal(try_send("a", [late])) == "409 released"
    expect refusal(try_send("a", interference_at(2000, trial: 400) + [known, late]))
      == "409 released"
    expect refusal(try_send("a", [late, pulse_at(0, 0, 99)])) == "400 not_requested"
    expect send("a", [known]) == 0 and send("a", []) == 0

    expect statuses("a") == ["rejected"] and standing_of("a") == was
    expect astronomer().get("/deletions/a").body == deletion
  })
}

test "a released recording takes pulses that are dismissed" {
  with_recording(() => {
    expect to_erase(1000) == ["a"]
    expect send("a", interference_at(1000, trial: 400)) == 8
    expect send("a", [pulse_at(1050, 8, 450)]) == 1
    expect statuses("a") == List<Text>.filled(9, "interference") and standing_of("a") == "released"
  })
}

test "an erased recording keeps no interference, whether that's sent before or after" {
  with_recording(() => {
    expect send("a", [pulse_at(1000, 17, 400)]) == 1
    decide(candidate_ids("a")[0], "archived")
    expect to_erase(1000) == ["a"]

    is_erased_first = each(false, true)
    if is_erased_first { expect try_erased("a").status() == 204 }
    expect send("a", pulses_at(1000, beams: 7, trial: 400)) == 7
    if not is_erased_first { expect try_erased("a").status() == 204 }
    expect statuses("a") == ["archived"]
  })
}

test "machines that send parts of the same interference at once have each pulse counted once" {
  with_recording(() => {
    saved = simulate(only: [], () => {
      tasks.map_index(
        2,
        i => send("a", pulses_at(1000, beams: 5, from_beam: 3 * i, trial: 400), machine(1 + i)),
      )
    })

    expect saved.sorted() == [3, 5]
    expect statuses("a") == List<Text>.filled(8, "interference")
  })
}

test "a burst that races a release either keeps its recording or is refused" {
  with_recording(() => {
    replies = simulate(only: [], () => {
      tasks.map_index(2, i => if i == 0 {
        try_send("a", [pulse_at(0, 0, 400)])
      } else {
        try_room(1000)
      })
    })

    if replies[0].status() == 200 {
      expect standing_of("a") == "protected" and replies[1].int_at("erase.size") == 0
    } else {
      expect refusal(replies[0]) == "409 released"
      expect standing_of("a") == "released" and statuses("a").is_empty()
    }
  })
}
