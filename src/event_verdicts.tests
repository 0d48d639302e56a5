// A verdict on an event changes exactly the candidates that the astronomer was shown, or nothing.
import tasks
import server/scenarios { kill, start }
import ./scenes {
  astronomer, candidate_ids, claim_all, column, decide_event, event_ids, machine, pulse_at,
  pulses_at, refusal, statuses, to_erase, try_event_verdict, try_verdict, with_server,
}

with scenarios

test "a recording can go only when its last event has been rejected" {
  with_server(() => {
    claim_all().finish([
      pulse_at(1000, 17, 400, 40.0),
      pulse_at(1050, 18, 450, 12.0),
      pulse_at(1100, 17, 500, 9.0),
      pulse_at(1151, 17, 500, 8.0),
      pulse_at(1000, 17, 349, 20.0),
    ])

    ids = each(event_ids("a"), column("/events", "id"))
    expect ids.size == 3
    expect refusal(try_event_verdict(ids[0], "rejected", by: machine())) == "403 wrong_role"
    expect try_event_verdict(ids[0], "unresolved").status() == 400
    expect refusal(try_event_verdict("unknown", "rejected")) == "409 event_changed"
    for id in ids {
      expect to_erase(1000).is_empty()
      decide_event(id, "rejected")
    }

    expect to_erase(1000) == ["a"]
  })
}

test "an id is out of date once its event grows, but outlasts other pulses and a restart" {
  with_server(() => {
    job = claim_all()
    job.report([pulse_at(1000, 17, 400, 9.0)])
    first = event_ids("a")[0]
    job.report([pulse_at(1010, 17, 410, 40.0)])
    expect refusal(try_event_verdict(first, "rejected")) == "409 event_changed"
    expect refusal(astronomer().get("/events/{first}/candidates")) == "409 event_changed"
    expect statuses("a") == ["unresolved", "unresolved"]

    second = event_ids("a")[0]
    job.report([pulse_at(9000, 3, 700, 8.0)])
    kill()
    start([])
    decide_event(second, "rejected")
    expect column("/candidates", "pulse.snr") == ["8"]
  })
}

test "an event with the same size and peak, but another candidate, has another id" {
  with_server(() => {
    job = claim_all()
    job.report([pulse_at(1000, 17, 400, 40.0), pulse_at(1010, 17, 410, 9.0)])
    listed = event_ids("a")[0]
    expect try_verdict(candidate_ids("a")[1], "rejected", astronomer("bob")).status() == 200
    job.report([pulse_at(1010, 17, 409, 30.0)])

    expect column("/events", "pulses") == ["2"] and column("/events", "peak.pulse.snr") == ["40"]
    expect refusal(try_event_verdict(listed, "rejected")) == "409 event_changed"
    expect statuses("a") == ["unresolved", "unresolved", "rejected"]
  })
}

test "a later pulse doesn't inherit a verdict, and joins the event once it has the same one" {
  with_server(() => {
    job = claim_all()
    job.report([pulse_at(1000, 17, 400, 9.0)])
    decide_event(event_ids("a")[0], "rejected")
    job.finish([pulse_at(1010, 17, 410, 40.0)])
    expect column("/events", "pulses") == ["1"] and to_erase(1000).is_empty()

    reply = try_event_verdict(column("/events", "id")[0], "rejected", astronomer("bob"))
    expect reply.text_at("status") == "rejected" and reply.int_at("pulses") == 2
    expect reply.text_at("peak.judged_by") == "astronomer:bob"
    expect column("/events/{reply.text_at("id")}/candidates", "judged_by")
      == ["astronomer:ann", "astronomer:bob"]
  })
}

test "an event can be kept for a second look, which ends only on purpose, until its release" {
  with_server(() => {
    claim_all().finish(List.filled_by(8, beam => pulse_at(1000, beam, 0, 9.0)))
    (dismissed, bob) = (column("/events?status=interference", "id")[0], astronomer("bob"))
    kept = try_event_verdict(dismissed, "follow_up").text_at("id")
    expect to_erase(1000).is_empty()

    // The same candidates had that id, but in another status.
    expect refusal(try_event_verdict(dismissed, "rejected", bob)) == "409 event_changed"
    refused = try_event_verdict(kept, "rejected", bob)
    expect refusal(refused) == "409 kept_for_follow_up"
    expect refused.text_at("message").contains("astronomer:ann")

    rejected = try_event_verdict(kept, "rejected", bob, ends_follow_up: true).text_at("id")
    expect to_erase(1000) == ["a"]
    expect refusal(try_event_verdict(kept, "follow_up")) == "409 event_changed"
    expect refusal(try_event_verdict(rejected, "follow_up")) == "409 released"
    expect statuses("a") == List<Text>.filled(8, "rejected")
  })
}

test "a refusal names who kept the peak" {
  with_server(() => {
    claim_all().finish([pulse_at(0), pulse_at(1, snr: 40.0), pulse_at(2)])
    id = try_event_verdict(event_ids("a")[0], "follow_up").text_at("id")
    expect try_verdict(candidate_ids("a")[1], "follow_up", astronomer("bob")).status() == 200
    expect try_event_verdict(id, "archived").text_at("message").contains("astronomer:bob")
  })
}

test "if a pulse arrives just as its event is rejected, it stays unresolved" {
  with_server(() => {
    job = claim_all()
    job.report([pulse_at(0), pulse_at(1)])
    id = event_ids("a")[0]
    (reply, _) = simulate(only: [], () => {
      tasks.all(() => try_event_verdict(id, "rejected"), () => job.finish([pulse_at(2)]))
    })

    if reply.status() != 200 { expect refusal(reply) == "409 event_changed" }
    shown = if reply.status() == 200 { "rejected" } else { "unresolved" }
    expect statuses("a") == [shown, shown, "unresolved"] and to_erase(1000).is_empty()
  })
}

test "if two astronomers judge an event at once, one of them judges all of it" {
  with_server(() => {
    claim_all().finish(pulses_at(0, beams: 3))
    id = event_ids("a")[0]
    (ann, bob) = simulate(only: [], () => {
      tasks.all(
        () => try_event_verdict(id, "follow_up"),
        () => try_event_verdict(id, "rejected", astronomer("bob")),
      )
    })

    (winner, loser) = if ann.status() == 200 { (ann, bob) } else { (bob, ann) }
    expect refusal(loser) == "409 event_changed"
    expect statuses("a") == List<Text>.filled(3, winner.text_at("status"))
  })
}

test "whatever fails, a verdict reaches all of an event or none of it, and a retry is safe" {
  with_server(() => {
    claim_all().finish(pulses_at(0, beams: 3))
    (id, ann) = (event_ids("a")[0], astronomer().with_header("idempotency-key", "verdict"))
    first = simulate(() => try_event_verdict(id, "rejected", ann))

    expect column("/recordings/a/events", "pulses") == ["3"]
    if first.end is :status(200) { expect statuses("a")[0] == "rejected" }
    expect try_event_verdict(id, "rejected", ann).text_at("id") == event_ids("a")[0]
    expect statuses("a") == List<Text>.filled(3, "rejected")
  })
}
