// Time when the service is down never costs a machine its claim.
import tasks
import server/scenarios { kill, move_clock, send_sigterm, set_disk_fault, start, wait }
import ./scenes {
  astronomer, candidate_ids, claims_on, free_space, machine, pause, pulse_at, ranges_at, record,
  refusal, run_for, send, standing_of, take_job, to_erase, try_claim, try_room, try_verdict,
  with_server,
}

with scenarios

fn outage(length: Duration, settings: [Text] = []) {
  kill()
  wait(length, jumps: 1)
  start(settings)
}

fn expires_in(time: Duration) -> Bool {
  astronomer().get("/recordings/a").is_time_near("claims.0.expires_at", time)
}

test "a machine that searched through an outage can still report its pulse" {
  with_server(() => {
    record("a", bytes: 1000)
    job = take_job()
    outage(20m)
    expect expires_in(10m)

    wait(9m)
    room = try_room(1000)
    expect room.int_at("erase.size") == 0 and room.int_at("short_bytes") == 1000
    job.finish([pulse_at(0, snr: 80.0)])
    expect standing_of("a") == "protected"
  })
}

test "a machine that stays silent after an outage loses its claim for good" {
  with_server(() => {
    record("a", bytes: 1000)
    job = take_job()
    outage(20m)

    run_for(11m)
    expect to_erase(1000) == ["a"]
    expect ranges_at(astronomer().get("/deletions/a"), "lost") == "0-100"
    outage(0s)
    expect refusal(job.try_report()) == "409 no_claim"
  })
}

test "a claim outlasts an outage even if the service can save nothing" {
  set_time_limit(120s)
  with_server(() => {
    record("a", bytes: 900)
    jobs = List.filled_by(20, _ => take_job(1))
    record("b", bytes: 1)
    expect send("b", [pulse_at(0)]) == 1
    id = candidate_ids("b")[0]
    if each(true, false) {
      set_disk_fault(:full)
    } else {
      free_space(0)
      while try_verdict(id, "follow_up").status() == 200 {}  // This uses up the reserve.
    }

    outage(20m)
    expect expires_in(10m)
    wait(4m)

    // With room again, it could save a lapse.
    set_disk_fault(:ok)
    free_space()
    wait(5m)
    expect expires_in(1m) and to_erase(1000).is_empty()
    jobs[0].finish([pulse_at(0)])

    wait(1m + 5s)
    expect claims_on("a") == 0
  })
}

test "every recording keeps the time that a start gave it, even if CLAIM_SECONDS is then lowered" {
  with_server(() => {
    for number in 0..101 {
      record("r{number}", bytes: 1)
      _ = take_job()
    }

    outage(20m, ["CLAIM_SECONDS=3600"])
    outage(1m, ["CLAIM_SECONDS=60"])
    page = astronomer().get("/recordings?limit=200")
    for at in 0..101 {
      expect page.is_time_near("items.{at}.claims.0.expires_at", 59m)
    }
  })
}

test "a claim doesn't lapse during a shutdown, when its machine can no longer connect" {
  with_server(() => {
    record("a")
    job = take_job()
    wait(10m - 3s)
    _ = tasks.all(
      () => try_claim(by: machine(2).with_slow_body(7s)),
      () => {
        wait(1s)
        send_sigterm()
      },
    )

    start([])
    job.finish()
  })
}

test "a machine that searched through a pause can still report its pulse, unless it stays silent" {
  with_server(() => {
    start(["CLAIM_SECONDS=5"])
    record("a", bytes: 1000, trials: 1000)
    job = take_job()
    pause(8s)
    wait(2s)
    expect to_erase(1000).is_empty() and expires_in(3s)

    if each(true, false) {
      job.finish([pulse_at(1000, beam: 17, trial: 400, snr: 40.0)])
    } else {
      wait(8s)
      expect to_erase(1000) == ["a"]
    }
  })
}

test "a clock that's set forward and then put right doesn't hold a silent claim" {
  with_server(() => {
    start(["CLAIM_SECONDS=5"])
    record("a", bytes: 1000)
    _ = take_job()
    move_clock(24h)
    wait(1s)
    move_clock(-24h)
    wait(8s)
    expect to_erase(1000) == ["a"]
  })
}

type Minutes = Int where 1 <= it <= 20

// Each is half a minute from a whole one, so that no step ends just as a claim does.
table Setting | seconds: Int {
  short       | 90
  usual       | 630
  long        | 1830
}

type Step = run(Minutes) | restart(Minutes, Setting) | renew
type Steps = List<Step> where it.size <= 8

test "a claim gets its full time from each start, is never shortened, and never comes back" (
  steps: Steps,
  is_full: Bool,
) {
  set_time_limit(120s)
  with_server(() => {
    record("a", bytes: 900)
    start(["CLAIM_SECONDS=630"])
    job = take_job()
    if is_full { free_space(0) }

    var claim_time = 630s, left = 630s
    for step in steps {
      match step {
        :run(minutes) => {
          run_for(1m * minutes)
          left -= 1m * minutes
        }
        :restart(minutes, setting) => {
          outage(1m * minutes, ["CLAIM_SECONDS={setting.seconds}"])
          claim_time = Duration.from_seconds(setting.seconds)
          if left > 0s { left = max(left - 1m * minutes, claim_time) }
        }
        :renew => {
          expect job.try_renewal().status() == if left > 0s { 200 } else { 409 }
          if left > 0s { left = claim_time }
        }
      }

      if left > 0s { expect expires_in(left) }
      expect to_erase(1000).is_empty() == (left > 0s)
    }
  })
}
