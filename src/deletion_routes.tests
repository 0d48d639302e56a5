import server/scenarios { kill, set_disk_fault, start, wait }
import ./scenes {
  astronomer, column, machine, range_at, ranges_at, record, recorder, refusal, take_job, to_erase,
  try_erased, try_recording, try_room, with_server,
}

with scenarios

test "a deletion lists exactly the trials that were never searched" {
  with_server(() => {
    record("a", bytes: 1000)
    jobs = List.filled_by(4, _ => take_job(10))
    jobs[0].finish()
    jobs[1].give_back()
    jobs[2].finish()
    jobs[3].renew()
    expect astronomer().delete(jobs[3].path).status() == 204
    expect astronomer().get("/deletions/a").status() == 404
    expect to_erase(1) == ["a"]

    // A report that comes too late doesn't rewrite the record.
    expect refusal(jobs[3].try_report()) == "409 no_claim"
    kill()
    start([])
    deletion = astronomer().get("/deletions/a")
    expect range_at(deletion, "requested") == "0-100"
    expect ranges_at(deletion, "searched") == "0-10 20-30"
    expect ranges_at(deletion, "lost") == "10-20 30-100"
  })
}

test "deletions are listed newest first" {
  with_server(() => {
    record("b", bytes: 500, trials: 10)
    record("a", bytes: 500, trials: 20)
    take_job().finish()
    expect to_erase(500) == ["b"]
    wait(1s)
    expect to_erase(1000) == ["a", "b"]
    expect column("/deletions", "recording") == ["a", "b"]
    expect column("/deletions", "lost.size") == ["1", "0"]
  })
}

test "space is free only once the recorder has erased what was released" {
  with_server(() => {
    record("a", bytes: 1000)
    expect refusal(try_erased("a")) == "409 not_released"
    expect try_erased("b").status() == 404
    expect to_erase(1) == ["a"]
    expect refusal(try_recording("b")) == "409 disk_full"
    expect refusal(try_erased("a", by: machine())) == "403 wrong_role"

    expect try_erased("a").status() == 204
    erased_at = recorder().get("/deletions/a").text_at("erased_at")
    wait(1s)
    expect try_erased("a").status() == 204
    expect recorder().get("/deletions/a").text_at("erased_at") == erased_at

    expect to_erase(1000).is_empty()
    expect refusal(try_recording("a")) == "409 name_taken"
    record("b", bytes: 1000)
  })
}

test "nothing is released while the service can't save the record of it" {
  with_server(() => {
    record("a", bytes: 1000)
    set_disk_fault(:full)
    expect try_room(1).status() == 507
    expect column("/deletions", "recording").is_empty()
    set_disk_fault(:ok)
    wait(5s)
    expect to_erase(1) == ["a"]
  })
}
