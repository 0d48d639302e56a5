// Which recording, and which of its trials, a machine is given next.
import server/scenarios { kill, start, wait }
import ./scenes {
  astronomer, candidate_ids, decide, machine, pulse_at, ranges_at, record, run_for, take_job,
  to_erase, try_claim, with_server,
}

with scenarios

test "the recording with the fewest trials left goes first, then the smaller, then the older" {
  with_server(() => {
    record("long", bytes: 1, trials: 90)
    record("large", bytes: 50, trials: 20)
    record("old", bytes: 10, trials: 20)
    record("new", bytes: 10, trials: 20)
    record("short", bytes: 99, trials: 10)
    order = List.filled_by(8, _ => take_job(10).recording)
    expect order == ["short", "old", "old", "new", "new", "large", "large", "long"]
  })
}

test "a protected recording is searched after those that could free space" {
  with_server(() => {
    record("promising", trials: 20)
    record("quiet", trials: 100)
    take_job(10).finish([pulse_at(0)])
    expect take_job(10).recording == "quiet"
    decide(candidate_ids("promising")[0], "rejected")
    expect take_job(10).recording == "promising"
  })
}

test "a recording with 256 claims gives out no more until one ends" {
  with_server(() => {
    record("a", trials: 300)
    jobs = List.filled_by(256, _ => take_job(1))
    expect try_claim().status() == 204
    jobs[0].finish()
    expect take_job().trials == "256-300"
  })
}

test "a recording whose claims keep failing waits for the others, until one is finished" {
  with_server(() => {
    record("damaged", trials: 10)
    record("sound", trials: 100)
    for _ in 0..3 {
      job = take_job()
      expect job.recording == "damaged"
      job.give_back()
    }

    other = take_job()
    expect other.recording == "sound"
    take_job(5).finish()
    other.give_back()
    expect take_job().recording == "damaged"
  })
}

test "three claims that lapse together set a recording back, and two don't" {
  with_server(() => {
    start(["CLAIM_SECONDS=5"])
    record("a", bytes: 10, trials: 1000)
    take_job(970).finish()
    (claims, next) = each((3, "b"), (2, "a"))
    for _ in 0..claims { _ = take_job(10) }
    wait(7s)
    record("b", bytes: 10, trials: 1000)
    expect take_job().recording == next
  })
}

test "a lone machine searches past a range that it can't, so a deletion loses only that range" {
  with_server(() => {
    record("a", bytes: 1000, trials: 1000)
    given = List.filled_by(12, _ => {
      job = take_job(100)
      if job.trials == "0-100" { job.give_back() } else { job.finish() }
      copy job.trials
    })

    expect given == List.filled_by(10, i => "{i * 100}-{i * 100 + 100}") + ["0-100", "0-100"]
    expect to_erase(1000) == ["a"]
    expect ranges_at(astronomer().get("/deletions/a"), "lost") == "0-100"
  })
}

test "new claims begin after the latest one that was given back, even across a restart" {
  with_server(() => {
    record("a", bytes: 1000, trials: 300)
    jobs = [take_job(100), take_job(100, machine(2))]
    (order, expected) = each(([0, 1], ["200-300", "0-200"]), ([1, 0], ["100-300", "0-100"]))
    for at in order { jobs[at].give_back() }
    kill()
    start([])
    expect [take_job().trials, take_job().trials] == expected
  })
}

test "of several claims that lapse together, the highest counts, whichever was given first" {
  with_server(() => {
    record("a", trials: 400)
    (first, _) = (take_job(100), take_job(300, machine(2)))
    first.give_back()
    expect take_job().trials == "0-100"
    start([])  // This gives both claims the same time.
    run_for(11m)
    expect take_job(100).trials == "0-100"

    expect take_job(100).trials == "100-200"
    start([])
    run_for(11m)
    expect [take_job().trials, take_job().trials] == ["200-400", "0-200"]
  })
}

type Few = Int where 1 <= it <= 5
type Ending = finished | given_back | taken_back | lapsed | given_back_then_restart
type Attempts = List<(Few, Ending)> where it.size <= 8

test "however its claims end, a lone machine is given every trial before it's given one again" (
  attempts: Attempts,
) {
  set_time_limit(120s)
  with_server(() => {
    record("a", trials: 40)
    var reached = 0
    for (size, ending) in attempts {
      job = take_job(size)
      expect job.trials == "{reached}-{reached + size}"
      reached += size
      match ending {
        :finished => job.finish()
        :given_back => job.give_back()
        :taken_back => expect astronomer().delete(job.path).status() == 204
        :lapsed => run_for(11m)
        :given_back_then_restart => {
          job.give_back()
          start([])
        }
      }
    }
  })
}
