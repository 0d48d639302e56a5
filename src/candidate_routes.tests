import server/scenarios
import ./scenes {
  astronomer, candidate_ids, column, decide, machine, record, refusal, sighting, statuses, take_job,
  trials_of, try_verdict, with_server,
}

with scenarios

fn protectors(name: Str) -> Int {
  astronomer().get("/recordings/{name}").int_at("protecting_candidates")
}

test "candidates are listed by time in a recording, and strongest first by status" {
  with_server(() => {
    for name in ["a", "ab"] { record(name) }
    take_job().finish([sighting(900, snr: 8.25), sighting(20, snr: 100.5)])
    take_job().finish([sighting(20, snr: 12.0)])
    expect column("/recordings/a/candidates", "pulse.time_ms") == ["20", "900"]
    expect column("/candidates", "pulse.snr") == ["100.5", "12", "8.25"]

    decide(candidate_ids("ab")[0], "follow_up")
    expect column("/candidates", "recording") == ["a", "a"]
    expect column("/candidates?status=follow_up", "judged_by") == ["astronomer:ann"]
    expect astronomer().get("/recordings/b/candidates").status() == 404
  })
}

test "a candidate protects its recording until an astronomer rejects or archives it" {
  with_server(() => {
    record("a")
    take_job().finish([sighting(0)])
    id = candidate_ids("a")[0]
    expect protectors("a") == 1
    expect refusal(try_verdict(id, "rejected", by: machine())) == "403 wrong_role"
    expect try_verdict(id, "unresolved").status() == 400
    expect try_verdict("unknown", "rejected").status() == 404
    for (verdict, count) in [("rejected", 0), ("follow_up", 1), ("archived", 0)] {
      decide(id, verdict)
      expect statuses("a") == [verdict] and protectors("a") == count
    }
  })
}

test "a pulse outlasts its claim, and keeps its verdict when it's found again" {
  with_server(() => {
    record("a")
    first = take_job()
    expect first.report([sighting(5), sighting(5)], is_finished: false).status() == 200
    first.give_back()
    decide(candidate_ids("a")[0], "rejected")
    take_job().finish([sighting(5)])
    expect statuses("a") == ["rejected"]
  })
}

test "a report with a pulse from outside its claim saves nothing" {
  with_server(() => {
    record("a")
    report = take_job(10).report([sighting(0, trial: 9), sighting(0, trial: 10)])
    expect refusal(report) == "400 not_claimed"
    expect statuses("a").is_empty() and trials_of("a") == " | 0-100 | "
  })
}

test "a protected recording is searched after those that could free space" {
  with_server(() => {
    record("promising", trials: 20)
    record("quiet", trials: 100)
    take_job(10).finish([sighting(0)])
    expect take_job(10).recording == "quiet"
    decide(candidate_ids("promising")[0], "rejected")
    expect take_job(10).recording == "promising"
  })
}
