// When a claim ends: a machine that keeps reporting never loses its claim, and a silent one does.
// lapse_model.tests mixes these cases at random.
import tasks
import server/scenarios { kill, move_clock, send_sigterm, set_disk_fault, start, wait }
import ./scenes {
  Job, astronomer, candidate_ids, claims_on, column, expect_full, expires_in, free_space, machine,
  outage, pause, pulse_at, ranges_at, record, refusal, run_for, send, standing_of, statuses,
  take_job, to_erase, trials_of, try_claim, try_erased, try_room, try_verdict, use_up_space,
  with_server,
}

with scenarios

// Reports

test "a silent machine's claim lapses, even across a restart, and a renewed one doesn't" {
  with_server(() => {
    record("a", trials: 30)
    (silent, busy, also_silent) = (take_job(10), take_job(10), take_job(10))
    kill()
    wait(2m)
    start([])
    wait(9m)
    expect try_claim().status() == 204
    busy.renew()
    wait(1m + 5s)

    expect refusal(silent.try_report()) == "409 no_claim"
    expect refusal(also_silent.try_report()) == "409 no_claim"
    expect take_job().trials == "0-10" and take_job().trials == "20-30"
    busy.finish()
    expect trials_of("a") == "10-20 | 0-10 20-30 | "
  })
}

test "a report that's refused for a fault of its own keeps nothing" {
  with_server(() => {
    start(["CLAIM_SECONDS=5"])
    record("a", bytes: 1000, trials: 1000)
    job = take_job(100)
    for second in 0..10 {
      stray = refusal(job.try_report([pulse_at(1000, 17, 400, 40.0)], is_finished: false))
      stolen = refusal(Job { ..job, machine: machine(2) }.try_renewal())
      if second < 4 {
        expect stray == "400 not_claimed" and stolen == "403 not_holder"
      }

      wait(1s)
    }

    expect to_erase(1000) == ["a"]
  })
}

test "a repeat that gets its first answer keeps nothing" {
  with_server(() => {
    start(["CLAIM_SECONDS=5"])
    record("a", bytes: 1000, trials: 1000)
    job = Job { ..take_job(), machine: machine().with_header("idempotency-key", "renewal") }
    first = job.try_renewal()
    expect first.status() == 200
    for _ in 0..8 {
      wait(1s)
      again = job.try_renewal()
      expect again.status() == 200 and again.body == first.body
    }

    expect to_erase(1000) == ["a"]
  })
}

test "a report that can't be read keeps nothing" {
  with_server(() => {
    start(["CLAIM_SECONDS=5"])
    record("a", bytes: 1000, trials: 1000)
    job = take_job()
    for _ in 0..8 {
      wait(1s)
      expect refusal(job.machine.post("{job.path}/report", "\{")) == "400 bad_request"
    }

    expect to_erase(1000) == ["a"]
  })
}

test "a report that isn't saved keeps its claim, which still shows its first expires_at" {
  with_server(() => {
    start(["CLAIM_SECONDS=5"])
    record("a", bytes: 1000, trials: 1000)
    job = take_job()
    first = astronomer().get("/recordings/a").text_at("claims.0.expires_at")
    wait(4s)
    (fault, status): (scenarios.DiskFault, Int) = each((:full, 507), (:error, 503))
    set_disk_fault(fault)
    expect job.try_report([pulse_at(1000, 17, 400, 40.0)]).status() == status
    set_disk_fault(:ok)

    wait(3s)
    expect astronomer().get("/recordings/a").text_at("claims.0.expires_at") == first
    expect to_erase(1000).is_empty()

    wait(4s)
    expect to_erase(1000) == ["a"] and statuses("a").is_empty()
    expect ranges_at(astronomer().get("/deletions/a"), "lost") == "0-1000"
  })
}

test "reports that are refused together keep their own claims, while a silent one lapses" {
  with_server(() => {
    start(["CLAIM_SECONDS=10"])
    record("a", bytes: 900)
    jobs = List.filled_by(3, number => take_job(1, machine(1 + number % 2)))
    free_space(0)
    wait(8s)

    // The first claim gets two sound reports and a stray one, and the last gets only a stray one.
    sent = [(0, 0), (0, 99), (0, 0), (1, 1), (2, 99)]
    replies = simulate(only: [], () => tasks.map(sent, ((at, trial)) => {
      jobs[at].try_report([pulse_at(0, trial: trial)]).status()
    }))

    expect replies == [507, 400, 507, 507, 400]
    wait(8s)
    expect jobs.map(job => job.is_held()) == [true, true, false]
  })
}

// A full disk

test "a claim lapses on a full disk, and a report that can't be saved searches nothing" {
  with_server(() => {
    record("a", bytes: 900)
    job = take_job()
    use_up_space()

    expect job.try_report([pulse_at(0)]).status() == 507
    expect to_erase(1000).is_empty()
    run_for(11m)
    expect to_erase(1000) == ["a"]
    expect trials_of("a") == " |  | 0-100"
    expect_full()
  })
}

test "a machine that renews its claim on a full disk keeps the recording, and its pulse" {
  with_server(() => {
    record("a", bytes: 900)
    job = take_job()
    use_up_space()
    expect job.try_report([pulse_at(0)]).status() == 507

    for _ in 0..3 {
      wait(4m)
      _ = job.try_renewal()
    }

    expect to_erase(1000).is_empty()
    free_space()
    wait(5s)
    job.finish([pulse_at(0)])
    expect statuses("a") == ["unresolved"]
  })
}

test "many claims outlast a full disk, for as long as their machine renews them" {
  set_time_limit(120s)
  with_server(() => {
    record("a", bytes: 900, trials: 1000)
    jobs = List.filled_by(each(64, 128, 256), _ => take_job(1))
    free_space(0)
    for _ in 0..30 {
      for job in jobs { expect job.try_renewal().status() is 200 | 507 }

      _ = try_room(1000)
      expect column("/deletions", "recording").is_empty()
      wait(1m)
    }

    free_space()
    wait(5s)
    jobs[0].finish([pulse_at(1000, beam: 17, snr: 40.0)])
    expect statuses("a") == ["unresolved"]
  })
}

test "however much was renewed on a full disk, a silent claim lapses and its recording can go" {
  set_time_limit(120s)
  with_server(() => {
    record("a", bytes: 900, trials: 300)
    (claims, renewals) = each((1, 4000), (20, 500), (256, 60))
    jobs = List.filled_by(claims, _ => take_job(1))
    free_space(0)
    for n in 0..renewals { expect jobs[n % claims].try_renewal().status() is 200 | 507 }

    wait(9m)
    expect to_erase(1000).is_empty()
    wait(1m + 5s)
    expect to_erase(1000) == ["a"] and try_erased("a").status() == 204
  })
}

// Stops and starts

test "a machine that searched through an outage can still report its pulse" {
  with_server(() => {
    record("a", bytes: 1000)
    job = take_job()
    outage(20m)
    expect expires_in("a", 10m)

    wait(9m)
    room = try_room(1000)
    expect room.int_at("erase.size") == 0 and room.int_at("short_bytes") == 1000
    job.finish([pulse_at(0, snr: 80.0)])
    expect standing_of("a") == "protected"
  })
}

test "a machine that stays silent after an outage loses its claim for good" {
  with_server(() => {
    record("a", bytes: 1000)
    job = take_job()
    outage(20m)

    run_for(11m)
    expect to_erase(1000) == ["a"]
    expect ranges_at(astronomer().get("/deletions/a"), "lost") == "0-100"
    outage(0s)
    expect refusal(job.try_report()) == "409 no_claim"
  })
}

test "a claim outlasts an outage even if the service can save nothing" {
  set_time_limit(120s)
  with_server(() => {
    record("a", bytes: 900)
    jobs = List.filled_by(20, _ => take_job(1))
    record("b", bytes: 1)
    expect send("b", [pulse_at(0)]) == 1
    id = candidate_ids("b")[0]
    if each(true, false) {
      set_disk_fault(:full)
    } else {
      free_space(0)
      while try_verdict(id, "follow_up").status() == 200 {}  // This uses up the reserve.
    }

    outage(20m)
    expect expires_in("a", 10m)
    wait(4m)

    // With room again, it could save a lapse.
    set_disk_fault(:ok)
    free_space()
    wait(5m)
    expect expires_in("a", 1m) and to_erase(1000).is_empty()
    jobs[0].finish([pulse_at(0)])

    wait(1m + 5s)
    expect claims_on("a") == 0
  })
}

test "every recording keeps the time that a start gave it, even if CLAIM_SECONDS is then lowered" {
  with_server(() => {
    for number in 0..101 {
      record("r{number}", bytes: 1)
      _ = take_job()
    }

    outage(20m, ["CLAIM_SECONDS=3600"])
    outage(1m, ["CLAIM_SECONDS=60"])
    page = astronomer().get("/recordings?limit=200")
    for at in 0..101 {
      expect page.is_time_near("items.{at}.claims.0.expires_at", 59m)
    }
  })
}

test "a claim doesn't lapse during a shutdown, when its machine can no longer connect" {
  with_server(() => {
    record("a")
    job = take_job()
    wait(10m - 3s)
    _ = tasks.all(
      () => try_claim(by: machine(2).with_slow_body(7s)),
      () => {
        wait(1s)
        send_sigterm()
      },
    )

    start([])
    job.finish()
  })
}

// Pauses

test "a machine that searched through a pause can still report its pulse, unless it stays silent" {
  with_server(() => {
    start(["CLAIM_SECONDS=5"])
    record("a", bytes: 1000, trials: 1000)
    job = take_job()
    pause(8s)
    wait(2s)
    expect to_erase(1000).is_empty() and expires_in("a", 3s)

    if each(true, false) {
      job.finish([pulse_at(1000, beam: 17, trial: 400, snr: 40.0)])
    } else {
      wait(8s)
      expect to_erase(1000) == ["a"]
    }
  })
}

test "a silent claim lapses however often the service is paused" {
  with_server(() => {
    start(["CLAIM_SECONDS=10"])
    record("a")
    job = take_job()
    for _ in 0..12 {
      pause(4s)
      wait(3s)
    }

    expect not job.is_held()
  })
}

test "a clock that's set forward and then put right doesn't hold a silent claim" {
  with_server(() => {
    start(["CLAIM_SECONDS=5"])
    record("a", bytes: 1000)
    _ = take_job()
    move_clock(24h)
    wait(1s)
    move_clock(-24h)
    wait(8s)
    expect to_erase(1000) == ["a"]
  })
}
