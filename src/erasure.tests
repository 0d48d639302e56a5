// No amount of interference keeps a recording's erasure from being recorded.
import server/scenarios { becomes_true, power_loss, start }
import ./scenes {
  astronomer, free_space, record, sighting, statuses, take_job, to_erase, try_erased, with_server,
}

with scenarios

// Adds a searched recording, with that many pulses in bursts of eight beams.
fn record_interference(name: Str, pulses: Int, bytes: Int = 1) {
  record(name, bytes, trials: 1000)
  job = take_job()
  all = List.filled_by(pulses, n => sighting(100 * (n / 8), beam: n % 8, trial: 5, snr: 9.0))
  for list in all.chunks(5000) { job.send(list) }
  job.finish()
}

test "a full disk records an erasure, and its interference goes once there's room" {
  set_time_limit(120s)
  with_server(() => {
    record_interference("a", pulses: each(30_000, 50_000), bytes: 900)
    free_space(0)
    expect to_erase(1000) == ["a"]
    expect try_erased("a").status() == 204
    expect astronomer().get("/disk").int_at("free") == 1000

    power_loss()
    start([])
    expect astronomer().get("/disk").int_at("free") == 1000
    free_space()
    expect becomes_true(30s, () => statuses("a").is_empty())
  })
}
