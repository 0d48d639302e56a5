// Time when the service is down never costs a machine its claim.
import server/scenarios { kill, main_host, move_clock, start, wait }
import ./scenes {
  astronomer, ranges_at, record, refusal, sighting, take_job, to_erase, try_room, with_server,
}

with scenarios

fn outage(length: Duration, settings: [Text] = []) {
  kill()
  wait(length, jumps: 1)
  start(settings)
}

fn expires_in(time: Duration) -> Bool {
  astronomer().get("/recordings/a").is_time_near("claims.0.expires_at", time)
}

test "a machine that searched through an outage can still report its pulse" {
  with_server(() => {
    record("a", bytes: 1000)
    job = take_job()
    outage(20m)
    expect expires_in(10m)

    wait(9m, jumps: 5)
    room = try_room(1000)
    expect room.int_at("erase.size") == 0 and room.int_at("short_bytes") == 1000
    job.finish([sighting(0, snr: 80.0)])
    expect astronomer().get("/recordings/a").text_at("standing") == "protected"
  })
}

test "a machine that stays silent after an outage loses its claim for good" {
  with_server(() => {
    record("a", bytes: 1000)
    job = take_job()
    outage(20m)

    wait(11m, jumps: 5)
    expect to_erase(1000) == ["a"]
    expect ranges_at(astronomer().get("/deletions/a"), "lost") == "0-100"
    outage(0s)
    expect refusal(job.report()) == "409 no_claim"
  })
}

type Minutes = Int where 1 <= it <= 20

// Each is half a minute from a whole one, so that no step ends just as a claim does.
table Setting | seconds: Int {
  short       | 90
  usual       | 630
  long        | 1830
}

type Step = run(Minutes) | restart(Minutes, Setting) | renew
type Steps = List<Step> where it.size <= 8

test "a claim gets its full time from each start, is never shortened, and never comes back" (
  steps: Steps,
  is_full: Bool,
) {
  set_time_limit(120s)
  with_server(() => {
    record("a", bytes: 900)
    start(["CLAIM_SECONDS=630"])
    job = take_job()
    if is_full { main_host().edit_disk(disk => disk.free_bytes = 0) }

    var claim_time = 630s, left = 630s
    for step in steps {
      match step {
        :run(minutes) => {
          move_clock(1m * minutes - 3s)
          wait(3s)
          left -= 1m * minutes
        }
        :restart(minutes, setting) => {
          outage(1m * minutes, ["CLAIM_SECONDS={setting.seconds}"])
          claim_time = Duration.from_seconds(setting.seconds)
          if left > 0s { left = max(left - 1m * minutes, claim_time) }
        }
        :renew => {
          expect job.report(is_finished: false).status() == if left > 0s { 200 } else { 409 }
          if left > 0s { left = claim_time }
        }
      }

      if left > 0s { expect expires_in(left) }
      expect to_erase(1000).is_empty() == (left > 0s)
    }
  })
}
