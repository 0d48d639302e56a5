// One claim's range that keeps failing never keeps a lone machine from the trials above it.
import server/scenarios { kill, start }
import ./scenes { astronomer, machine, ranges_at, record, take_job, to_erase, with_server }

with scenarios

test "a lone machine searches past a range that it can't, so a deletion loses only that range" {
  with_server(() => {
    record("a", bytes: 1000, trials: 1000)
    given = List.filled_by(12, _ => {
      job = take_job(100)
      if job.trials == "0-100" { job.give_back() } else { job.finish() }
      copy job.trials
    })

    expect given == List.filled_by(10, i => "{i * 100}-{i * 100 + 100}") + ["0-100", "0-100"]
    expect to_erase(1000) == ["a"]
    expect ranges_at(astronomer().get("/deletions/a"), "lost") == "0-100"
  })
}

test "new claims begin after the latest one that was given back, even across a restart" {
  with_server(() => {
    record("a", bytes: 1000, trials: 300)
    jobs = [take_job(100), take_job(100, machine(2))]
    (order, expected) = each(([0, 1], ["200-300", "0-200"]), ([1, 0], ["100-300", "0-100"]))
    for at in order { jobs[at].give_back() }
    kill()
    start([])
    expect [take_job().trials, take_job().trials] == expected
  })
}
