// When the service's own disk is full, the store's reserve still lets the telescope's be emptied.
import server/scenarios { power_loss, start, wait }
import ./candidate { Pulse }
import ./scenes {
  Job, astronomer, candidate_ids, column, decide, decide_event, event_ids, expect_full, free_space,
  interference_at, machine, protectors, pulse_at, pulses_at, ranges_at, record, refusal,
  report_interference, report_storm, send, statuses, take_job, to_erase, trials_of, try_claim,
  try_erased, try_event_verdict, try_send, try_verdict, use_up_space, with_server,
}

with scenarios

test "a release and an erasure are saved on a full disk, and outlast a power failure" {
  with_server(() => {
    record("a", bytes: 900)

    // An erasure that forgets no pulses removes no rows, so it has to ask for the reserve.
    take_job(40).finish(each(List<Pulse>(), interference_at(0)))
    use_up_space()

    expect to_erase(1000) == ["a"]
    expect try_erased("a").status() == 204
    expect_full()

    power_loss()
    start([])
    expect ranges_at(astronomer().get("/deletions/a"), "lost") == "40-100"
    expect astronomer().get("/disk").int_at("free") == 1000
  })
}

test "while a full disk lets a recording go, it lets an astronomer keep it" {
  with_server(() => {
    record("a", bytes: 900)
    take_job().finish(interference_at(0))
    ids = candidate_ids("a")
    use_up_space()

    decide(ids[0], "follow_up")
    expect to_erase(1000).is_empty()
    expect refusal(try_verdict(ids[1], "rejected")) == "507 full"
  })
}

test "on a full disk an event can be kept but not rejected, and its id is tested first" {
  with_server(() => {
    record("a", bytes: 900)
    take_job().finish(interference_at(0) + interference_at(1000))
    ids = event_ids("a")
    use_up_space()

    decide_event(ids[0], "follow_up")
    expect to_erase(1000).is_empty()
    expect refusal(try_event_verdict(ids[0], "rejected")) == "409 event_changed"
    expect refusal(try_event_verdict(ids[1], each("rejected", "archived"))) == "507 full"
    expect statuses("a") == List<Text>.filled(8, "follow_up") + List<Text>.filled(8, "interference")
  })
}

test "an event that's too large for the reserve is left whole, and one of its candidates can be kept" {
  with_server(() => {
    record("a", bytes: 900)
    take_job(1).finish(pulses_at(0, beams: 1000))
    free_space(0)
    while try_claim(1).status() == 201 {}

    expect refusal(try_event_verdict(event_ids("a")[0], "follow_up")) == "507 full"
    expect column("/recordings/a/events", "pulses") == ["1000"]
    decide(candidate_ids("a")[0], "follow_up")
    expect protectors("a") == 1
  })
}

test "a report with pulses doesn't use the reserve, whether or not it finishes its claim" {
  with_server(() => {
    record("a", bytes: 900)
    job = take_job()
    use_up_space()

    pulses: List<Pulse> = each([pulse_at(0)], interference_at(0))
    expect refusal(job.try_report(pulses, is_finished: each(false, true))) == "507 full"
    expect statuses("a").is_empty() and trials_of("a") == " | 0-100 | "
  })
}

test "pulses that are sent don't use the reserve, and any other refusal comes first" {
  with_server(() => {
    record("erased", bytes: 900)
    expect to_erase(1000) == ["erased"] and try_erased("erased").status() == 204
    record("a", bytes: 900)
    use_up_space()

    expect refusal(try_send("a", each([pulse_at(0)], interference_at(0)))) == "507 full"
    expect refusal(try_send("erased", interference_at(0))) == "507 full"
    expect refusal(try_send("erased", [pulse_at(0)])) == "409 released"
    expect refusal(try_send("a", [pulse_at(0, trial: 100)])) == "400 not_requested"
    expect send("a", []) == 0 and statuses("a").is_empty()
  })
}

test "pulses don't use the reserve even if their report forgets more than it adds" {
  set_time_limit(120s)
  with_server(() => {
    record("a", bytes: 900, trials: 300)
    job = take_job(10)
    report_storm(job, thousands: 55)
    repeated = Job { ..job, machine: machine().with_header("idempotency-key", "repeated") }
    repeated.report(interference_at(8_000_000))

    // After so large a write, the journal has some space of its own to use up.
    free_space(0)
    while try_claim(1).status() == 201 {}
    expect_full()

    // Each would forget eight. The first is a repeat, and so adds nothing.
    lone = List.filled_by(100, i => pulse_at(9_000_000 + i * 1000))
    for pulses in [pulses_at(0, beams: 1)] + [1, 7, 8, 9, 100].map(count => copy lone[..count]) {
      for is_finished in [false, true] {
        expect refusal(job.try_report(pulses, is_finished)) == "507 full"
      }

      expect refusal(try_send("a", pulses)) == "507 full"
    }

    expect column("/candidates", "id").is_empty()
    repeated.report(interference_at(8_000_000))
    job.renew()

    free_space()
    wait(5s)
    job.finish([pulse_at(9_000_000)])
    expect column("/candidates", "pulse.time_ms") == ["9000000"]
  })
}

test "any other refusal comes before 507, even for pulses that would make others be forgotten" {
  set_time_limit(120s)
  with_server(() => {
    record("a", bytes: 900, trials: 1000)
    job = take_job(10)
    report_interference(job, pulses: 55_000)
    free_space(0)
    while try_claim(1).status() == 201 {}
    expect refusal(try_claim(1)) == "507 full"

    found = pulse_at(9_000_000, 17, 5, 40.0)
    expect refusal(job.try_report([found])) == "507 full"
    expect refusal(try_send("a", [found])) == "507 full"
    expect refusal(job.try_report([Pulse { ..found, trial: 10 }])) == "400 not_claimed"
    expect refusal(try_send("a", [Pulse { ..found, trial: 1000 }])) == "400 not_requested"
    expect refusal(Job { ..job, machine: machine(2) }.try_report([found])) == "403 not_holder"
    expect column("/candidates", "id").is_empty()
  })
}

type Act = nothing | renew | follow_up

// Returns whether the recording has been released after each act. They're six minutes apart, so a
// claim survives one gap, but not two.
fn releases(acts: [Act], is_full: Bool) -> List<Bool> {
  var released = List<Bool>()
  with_server(() => {
    record("a", bytes: 900)
    take_job(10).finish(interference_at(0))
    (id, job) = (candidate_ids("a")[0], take_job())
    if is_full { use_up_space() }
    for act in acts {
      wait(6m)
      match act {
        :nothing => {}
        :renew => _ = job.try_renewal()
        :follow_up => _ = try_verdict(id, "follow_up")
      }

      released.push(to_erase(1000) == ["a"])
    }
  })

  released
}

test "a full disk changes neither what keeps a recording, nor when it can go" {
  set_time_limit(120s)
  acts = [each(Act.all), each(Act.all), each(Act.all)]
  expect releases(acts, is_full: true) == releases(acts, is_full: false)
}

test "renewals get the reserve again once the disk has had room" {
  with_server(() => {
    record("a", bytes: 900)
    job = List.filled_by(50, _ => take_job(1))[0]
    expect send("a", [pulse_at(0)]) == 1
    id = candidate_ids("a")[0]
    for _ in 0..2 {
      free_space(0)

      // The journal has some space of its own.
      while try_verdict(id, "rejected").status() == 200 {}
      job.renew()
      while job.try_renewal().status() == 200 {}

      free_space()
      wait(5s)
      job.renew()
    }
  })
}
