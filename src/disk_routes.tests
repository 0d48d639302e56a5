import server/scenarios
import ./scenes {
  astronomer, column, record, refusal, sighting, take_job, try_recording, with_server,
}

with scenarios

fn disk_bytes(fields: [Str]) -> List<Int> {
  shown = astronomer().get("/disk")
  fields.map(field => shown.int_at(field))
}

// Leaves one recording with each standing, which it's named for. They take 1,000 bytes in all.
fn fill_disk() {
  record("claimed", bytes: 100)
  _ = take_job()
  record("protected", bytes: 200)
  take_job().finish([sighting(0)])
  record("fully_searched", bytes: 300)
  take_job().finish()
  record("partly_searched", bytes: 400)
  take_job(30).finish()
}

test "the disk's bytes and its recordings are shown by standing" {
  with_server(() => {
    fill_disk()
    standings = ["claimed", "protected", "fully_searched", "partly_searched"]
    expect disk_bytes(standings) == [100, 200, 300, 400]
    expect disk_bytes(["capacity", "free"]) == [1000, 0]
    expect column("/recordings", "standing") == column("/recordings", "name")
    expect column("/recordings?standing=protected", "name") == ["protected"]
  })
}

test "a recording that doesn't fit is refused" {
  with_server(() => {
    record("a", bytes: 600)
    expect refusal(try_recording("b", bytes: 401)) == "409 disk_full"
    record("b", bytes: 400)
  })
}
