// Tests of the whole server: access, faults and generated requests.
import tasks
import server/access_test { Customer }
import server/request_search
import server/scenarios
import ./scenes {
  Job, astronomer, candidate_ids, column, decide, decide_event, event_ids, interference_at, machine,
  pulse_at, ranges_at, record, recorder, send, statuses, take_job, to_erase, trials_of, try_erased,
  try_room, try_send, with_server,
}

with scenarios

test "whatever fails, trials are never searched without their pulses, and a retry is safe" {
  with_server(() => {
    record("a")
    job = Job { ..take_job(), machine: machine().with_header("idempotency-key", "report") }
    first = simulate(() => job.try_report([pulse_at(0)]))

    is_saved = trials_of("a") == "0-100 |  | "
    expect statuses("a").size == if is_saved { 1 } else { 0 }
    if first.end is :status(200) { expect is_saved }

    job.finish([pulse_at(0)])
    expect trials_of("a") == "0-100 |  | " and statuses("a") == ["unresolved"]
  })
}

test "whatever fails, pulses that are sent are saved together, and a retry counts them once" {
  with_server(() => {
    record("a")
    sender = machine().with_header("idempotency-key", "pulses")
    pulses = [pulse_at(0), pulse_at(900)]
    first = simulate(() => try_send("a", pulses, sender))

    saved = statuses("a").size
    expect saved == 2 or (saved == 0 and first.end is not :status(200))
    expect send("a", pulses, sender) == 2
    expect statuses("a") == ["unresolved", "unresolved"] and trials_of("a") == " | 0-100 | "
  })
}

test "whatever fails, what the recorder was told to erase has its losses on record" {
  with_server(() => {
    for name in ["a", "b"] { record(name, bytes: 500) }
    take_job(40).finish()
    first = simulate(() => try_room(500))

    if first.end is :status(200) { expect column("/deletions", "recording") == ["a"] }
    expect to_erase(500) == ["a"]
    expect ranges_at(astronomer().get("/deletions/a"), "lost") == "40-100"
  })
}

// Passes through every standing, so that generated requests have something to act on.
fn set_up_team(name: Str) -> Customer {
  record("{name}-erased", bytes: 10, trials: 4)
  take_job().finish(interference_at(0))
  _ = try_room(1000)
  expect try_erased("{name}-erased").status() == 204

  record("{name}-kept", bytes: 10, trials: 8)
  take_job(2).finish([pulse_at(0), pulse_at(900), pulse_at(901), pulse_at(2000)])
  for verdict in ["rejected", "archived", "follow_up"] {
    decide(candidate_ids("{name}-kept")[0], verdict)
  }

  decide_event(event_ids("{name}-kept")[1], "archived")
  take_job(2).give_back()
  take_job().finish()
  record("{name}-open", bytes: 10, trials: 8)
  take_job().renew()
  expect send("{name}-open", [pulse_at(0)]) == 1

  Customer {
    people: [astronomer(), recorder(), machine()],
    refused: [
      (machine(), "POST /recordings"),
      (machine(), "POST PUT /disk/*"),
      (machine(), "PUT /candidates/*"),
      (machine(), "PUT /events/*"),
      (machine(), "PUT /deletions/*"),
      (recorder(), "POST /claims"),
      (recorder(), "POST /recordings/:name/pulses"),
      (recorder(), "PUT /candidates/*"),
      (recorder(), "PUT /events/*"),
      (astronomer(), "POST /*"),
      (astronomer(), "PUT /deletions/*"),
    ],
  }
}

test "each route refuses strangers, and each write refuses the other roles" {
  set_time_limit(5m)
  access_test.run(with_server, set_up_team, [:shared("/*")])
}

test "no sequence of requests breaks a rule" (seed: request_search.Seed) {
  request_search.run(with_server, seed, set_up_team)
}
