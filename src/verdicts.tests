// Verdicts on single candidates, and second looks. event_verdicts.tests has those on events.
import tasks
import server/scenarios
import ./candidate { Status }
import ./scenes {
  astronomer, candidate_ids, column, decide, machine, protectors, pulse_at, pulses_at, record,
  refusal, statuses, take_job, to_erase, try_verdict, with_server,
}

with scenarios

test "a candidate protects its recording until an astronomer rejects or archives it" {
  with_server(() => {
    record("a")
    take_job().finish([pulse_at(0)])
    id = candidate_ids("a")[0]
    expect protectors("a") == 1
    expect refusal(try_verdict(id, "rejected", by: machine())) == "403 wrong_role"
    expect try_verdict(id, "unresolved").status() == 400
    expect try_verdict("unknown", "rejected").status() == 404
    for (verdict, count) in [("rejected", 0), ("follow_up", 1), ("archived", 0)] {
      expect try_verdict(id, verdict, ends_follow_up: verdict == "archived").status() == 200
      expect statuses("a") == [verdict] and protectors("a") == count
    }
  })
}

test "a verdict from an old list doesn't undo a second look" {
  with_server(() => {
    record("a", bytes: 1000)
    take_job().finish([pulse_at(0)])
    (id, bob) = (candidate_ids("a")[0], astronomer("bob"))
    decide(id, "follow_up")

    for refused in [
      try_verdict(id, "rejected", bob),
      try_verdict(id, "archived"),
      try_verdict(id, "rejected", bob, ends_follow_up: false),
    ] {
      expect refusal(refused) == "409 kept_for_follow_up"
      expect refused.text_at("message").contains("astronomer:ann")
    }

    expect column("/candidates?status=follow_up", "judged_by") == ["astronomer:ann"]
    expect to_erase(1000).is_empty()

    expect try_verdict(id, "rejected", bob, ends_follow_up: true).status() == 200
    expect to_erase(1000) == ["a"]
  })
}

test "ends_follow_up has no effect on any other verdict or candidate" {
  with_server(() => {
    record("a", bytes: 1000)
    take_job().finish([pulse_at(0), pulse_at(1000)])
    ids = candidate_ids("a")
    expect try_verdict(ids[0], "rejected", ends_follow_up: true).status() == 200
    expect try_verdict(ids[1], "follow_up", ends_follow_up: true).status() == 200
    expect statuses("a") == ["rejected", "follow_up"]
    expect try_verdict(ids[1], "follow_up", astronomer("bob")).status() == 200
    expect statuses("a") == ["rejected", "follow_up"]
  })
}

test "a verdict is refused just when it would end a second look without saying so" {
  set_time_limit(120s)
  (was, verdict) = (each(Status.all), each("follow_up", "rejected", "archived"))
  (by, ends_follow_up) = (each("ann", "bob"), each(none, some(false), some(true)))
  with_server(() => {
    record("a", bytes: 1000)
    take_job().finish(pulses_at(0, beams: if was is :interference { 8 } else { 1 }))
    id = candidate_ids("a")[0]
    if was is not :unresolved | :interference { decide(id, was.name) }
    before = astronomer().get("/recordings/a/candidates").json_at("items")

    reply = try_verdict(id, verdict, astronomer(by), ends_follow_up)
    if was is :follow_up and verdict != "follow_up" and ends_follow_up != true {
      expect refusal(reply) == "409 kept_for_follow_up"
      expect astronomer().get("/recordings/a/candidates").json_at("items") == before
      expect to_erase(1000).is_empty()
    } else {
      expect reply.status() == 200 and reply.text_at("judged_by") == "astronomer:{by}"
      expect statuses("a")[0] == verdict
      expect to_erase(1000).is_empty() == (verdict == "follow_up")
    }
  })
}

test "if one astronomer keeps a candidate just as another rejects it, it's kept" {
  with_server(() => {
    record("a", bytes: 1000)
    take_job().finish([pulse_at(0)])
    id = candidate_ids("a")[0]
    _ = simulate(only: [], () => {
      tasks.all(() => decide(id, "follow_up"), () => try_verdict(id, "rejected", astronomer("bob")))
    })

    expect statuses("a") == ["follow_up"] and to_erase(1000).is_empty()
  })
}
