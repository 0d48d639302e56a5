import tasks
import server/scenarios { start }
import ./scenes {
  astronomer, candidate_ids, column, decide, interference_at, pulse_at, record, refusal, run_for,
  take_job, to_erase, trials_of, try_claim, try_erased, try_recording, try_room, try_verdict,
  with_server,
}

with scenarios

fn disk_bytes(fields: [Str]) -> List<Int> {
  shown = astronomer().get("/disk")
  fields.map(field => shown.int_at(field))
}

// Leaves one recording with each standing, which it's named for. They take 1,000 bytes in all.
fn fill_disk() {
  record("claimed", bytes: 100)
  _ = take_job()
  record("protected", bytes: 200)
  take_job().finish([pulse_at(0)])
  record("fully_searched", bytes: 300)
  take_job().finish()
  record("partly_searched", bytes: 400)
  take_job(30).finish()
}

test "the disk's bytes and its recordings are shown by standing" {
  with_server(() => {
    fill_disk()
    standings = ["claimed", "protected", "fully_searched", "partly_searched"]
    expect disk_bytes(standings) == [100, 200, 300, 400]
    expect disk_bytes(["capacity", "free"]) == [1000, 0]
    expect column("/recordings", "standing") == column("/recordings", "name")
    expect column("/recordings?standing=protected", "name") == ["protected"]
  })
}

test "a recording that doesn't fit is refused" {
  with_server(() => {
    record("a", bytes: 600)
    expect refusal(try_recording("b", bytes: 401)) == "409 disk_full"
    record("b", bytes: 400)
  })
}

test "a disk that's made smaller than its recordings takes no more until enough have gone" {
  with_server(() => {
    for name in ["a", "b"] {
      record(name, bytes: 400, trials: 1000)
      take_job().finish()
    }

    start(["DISK_BYTES=500"])
    expect disk_bytes(["free"]) == [-300]
    expect refusal(try_recording("c", bytes: 1)) == "409 disk_full"
    room = try_room(100)
    expect room.json_at("erase") == `["a"]` and room.int_at("short_bytes") == 0
    expect try_erased("a").status() == 204 and disk_bytes(["free"]) == [100]
  })
}

test "a fully searched recording goes before a partly searched one, and asking again loses no more" {
  with_server(() => {
    fill_disk()
    for _ in 0..2 { expect to_erase(300) == ["fully_searched"] }
    expect to_erase(301) == ["fully_searched", "partly_searched"]
    expect trials_of("fully_searched") == "0-100 |  | "
    expect trials_of("partly_searched") == "0-30 |  | 30-100"
    expect disk_bytes(["released", "free"]) == [700, 0]
    expect try_claim().status() == 204
  })
}

test "if the room can't be made, no search is given up" {
  with_server(() => {
    fill_disk()
    expect try_room(701).int_at("short_bytes") == 401
    expect to_erase(1000) == ["fully_searched"]
    expect refusal(try_room(1001)) == "400 over_capacity"
    expect refusal(try_room(1, by: astronomer())) == "403 wrong_role"
  })
}

test "a recording can go once its claim has lapsed and its candidates are resolved" {
  with_server(() => {
    record("a", bytes: 1000)
    take_job(10).finish(interference_at(0) + [pulse_at(500)])
    id = candidate_ids("a")[8]
    expect to_erase(1).is_empty()
    decide(id, "follow_up")
    expect to_erase(1).is_empty()

    _ = take_job(10)
    expect try_verdict(id, "archived", ends_follow_up: true).status() == 200
    expect to_erase(1).is_empty()
    run_for(11m)
    expect to_erase(1) == ["a"]
    expect refusal(try_verdict(id, "follow_up")) == "409 released"
  })
}

test "when a claim races a release, exactly one of them gets the recording" {
  with_server(() => {
    record("a", bytes: 1000)
    (claimed, erased) = simulate(only: [], () => tasks.all(() => try_claim(), () => to_erase(1)))
    expect (claimed.status() == 201) == erased.is_empty()
  })
}

test "when a second look races a release, exactly one of them gets the recording" {
  with_server(() => {
    record("a", bytes: 1000)
    take_job().finish(interference_at(0))
    id = candidate_ids("a")[0]
    (kept, erased) =
      simulate(only: [], () => tasks.all(() => try_verdict(id, "follow_up"), () => to_erase(1)))
    expect (kept.status() == 200) == erased.is_empty()
  })
}
