// A machine that keeps reporting never loses its claim, and a silent one does.
import server/scenarios { start, wait }
import ./scenes {
  Job, column, free_space, machine, record, refusal, sighting, statuses, take_job, to_erase,
  try_room, with_server,
}

with scenarios

test "many claims outlast a full disk, for as long as their machine renews them" {
  set_time_limit(120s)
  with_server(() => {
    record("a", bytes: 900, trials: 1000)
    jobs = List.filled_by(each(64, 128, 256), _ => take_job(1))
    free_space(0)
    for _ in 0..30 {
      for job in jobs { expect job.report(is_finished: false).status() is 200 | 507 }
      _ = try_room(1000)
      expect column("/deletions", "recording").is_empty()
      wait(1m)
    }

    free_space()
    wait(5s)
    jobs[0].finish([sighting(1000, beam: 17, snr: 40.0)])
    expect statuses("a") == ["unresolved"]
  })
}

test "a report that's refused for a fault of its own keeps nothing" {
  with_server(() => {
    start(["CLAIM_SECONDS=5"])
    record("a", bytes: 1000, trials: 1000)
    job = take_job(100)
    for second in 0..10 {
      stray = refusal(job.report([sighting(1000, 17, 400, 40.0)], is_finished: false))
      stolen = refusal(Job { ..job, machine: machine(2) }.report(is_finished: false))
      if second < 4 {
        expect stray == "400 not_claimed" and stolen == "403 not_holder"
      }

      wait(1s)
    }

    expect to_erase(1000) == ["a"]
  })
}
