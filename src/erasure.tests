// No amount of interference keeps a recording's erasure from being recorded.
import server/scenarios { becomes_true, power_loss, start, wait }
import ./scenes {
  astronomer, column, free_space, interference_at, record, report_interference, standing_of,
  statuses, take_job, to_erase, try_erased, try_send, with_server,
}

with scenarios

// Adds a searched recording, with that many pulses of interference.
fn record_interference(name: Str, pulses: Int, bytes: Int = 1) {
  record(name, bytes, trials: 1000)
  job = take_job()
  report_interference(job, pulses)
  job.finish()
}

test "a full disk records an erasure, and its interference goes once there's room" {
  set_time_limit(120s)
  with_server(() => {
    record_interference("a", pulses: each(30_000, 50_000), bytes: 900)
    free_space(0)
    expect to_erase(1000) == ["a"]
    expect try_erased("a").status() == 204
    expect astronomer().get("/disk").int_at("free") == 1000

    power_loss()
    start([])
    expect astronomer().get("/disk").int_at("free") == 1000
    free_space()
    expect becomes_true(30s, () => statuses("a").is_empty())
  })
}

// Returns whether each erasure was recorded, on a disk with that many bytes free.
fn erase_all(pulses: [Int], free_bytes: Int, between: Between) -> List<Bool> {
  var recorded = List<Bool>()
  with_server(() => {
    for number, count in pulses { record_interference("r{number}", count) }
    released = to_erase(1000)
    free_space(free_bytes)
    for name in released {
      recorded.push(try_erased(name).status() == 204)
      match between {
        :nothing => {}
        :time => wait(20s)
        :restart => start([])
        :late_pulses => _ = try_send(name, interference_at(9_000_000))
      }
    }

    expect astronomer().get("/disk").int_at("released") == recorded.count(each => not each)
    free_space()
    expect becomes_true(30s, () => column("/candidates?status=interference", "id").is_empty())
  })

  recorded
}

type Between = nothing | time | restart | late_pulses

// The store's reserve can forget about 25,000 pulses, whether that's at once or a few at a time.
test "however interference is spread, a full disk records the erasures that it would without any" {
  set_time_limit(120s)
  pulses: List<Int> = each([26_000, 8, 0], List.filled(10, 3000), [20_000, 4000, 2000, 800, 8])
  (free_bytes, between): (Int, Between) =
    each((0, :nothing), (0, :time), (100_000, :restart), (0, :late_pulses))
  expect erase_all(pulses, free_bytes, between)
    == erase_all(pulses.map(_ => 0), free_bytes, between)
}

test "whatever fails, an erasure that was answered holds, and its interference goes unasked" {
  with_server(() => {
    record_interference("a", pulses: 1008)
    expect to_erase(1000) == ["a"]
    reply = simulate(() => try_erased("a"))

    is_erased = standing_of("a") == "erased"
    if reply.end is :status(204) { expect is_erased }
    wait(10s)
    expect statuses("a").is_empty() == is_erased
  })
}
