// Time when the service is down never costs a machine its claim.
import server/scenarios { kill, start, wait }
import ./scenes {
  astronomer, ranges_at, record, refusal, sighting, take_job, to_erase, try_room, with_server,
}

with scenarios

fn outage(length: Duration, settings: [Text] = []) {
  kill()
  wait(length, jumps: 1)
  start(settings)
}

fn expires_in(time: Duration) -> Bool {
  astronomer().get("/recordings/a").is_time_near("claims.0.expires_at", time)
}

test "a machine that searched through an outage can still report its pulse" {
  with_server(() => {
    record("a", bytes: 1000)
    job = take_job()
    outage(20m)
    expect expires_in(10m)

    wait(9m, jumps: 5)
    room = try_room(1000)
    expect room.int_at("erase.size") == 0 and room.int_at("short_bytes") == 1000
    job.finish([sighting(0, snr: 80.0)])
    expect astronomer().get("/recordings/a").text_at("standing") == "protected"
  })
}

test "a machine that stays silent after an outage loses its claim for good" {
  with_server(() => {
    record("a", bytes: 1000)
    job = take_job()
    outage(20m)

    wait(11m, jumps: 5)
    expect to_erase(1000) == ["a"]
    expect ranges_at(astronomer().get("/deletions/a"), "lost") == "0-100"
    outage(0s)
    expect refusal(job.report()) == "409 no_claim"
  })
}
