// What the tests that run the whole server have in common.
import json { Json }
import server/scenarios { Reply, TestClient, as_user, kill, main_host, start, wait }
import ./candidate { Pulse }
import ./main

fn token(name: Str) -> Text { "the-long-test-token-of-{name}" }

pub fn with_server(scene: fn()) {
  scenarios.run(
    main.main,
    settings: [
      "DISK_BYTES=1000",
      "MACHINE_TOKENS=gpu1:{token("gpu1")},gpu2:{token("gpu2")}",
      "RECORDER_TOKENS=dish:{token("dish")}",
      "ASTRONOMER_TOKENS=ann:{token("ann")},bob:{token("bob")}",
    ],
    scene,
  )
}

// Leaves that many bytes free on the service's own disk. Unlike with `set_disk_fault(:full)`, a
// write can still use space that a file already has, such as the store's reserve.
pub fn free_space(bytes: Int = 1 << 30) { main_host().edit_disk(disk => disk.free_bytes = bytes) }

// Fills the service's own disk, so that only the store's reserve is left.
pub fn use_up_space() {
  free_space(0)
  expect_full()
}

pub fn expect_full() {
  expect refusal(try_recording("extra", bytes: 1)) == "507 full"
}

// Lets time pass with the service running. A `wait` of over ten minutes would move the clock in
// jumps.
pub fn run_for(time: Duration) {
  var left = time
  while left > 0s {
    wait(min(left, 10m))
    left -= 10m
  }
}

// Freezes the service, as SIGSTOP would, and returns once it has gone on.
pub fn pause(time: Duration) {
  main_host().pause(time)
  run_for(time)
}

// Kills the service, and starts it again that much later.
pub fn outage(length: Duration, settings: [Text] = []) {
  kill()
  wait(length, jumps: 1)
  start(settings)
}

fn client(name: Str) -> TestClient {
  as_user(name).with_header("authorization", "Bearer {token(name)}")
}

pub fn machine(number: Int = 1) -> TestClient { client("gpu{number}") }
pub fn recorder() -> TestClient { client("dish") }
pub fn astronomer(name: Str = "ann") -> TestClient { client(name) }

// Slow syncs can hold up a call for minutes, if the store is compacting its journal.
pub fn patient(client: TestClient) -> TestClient { client.with_timeout(10m) }

// Returns the status and the code of an error, as in "409 name_taken".
pub fn refusal(reply: Reply) -> Text { "{reply.status()} {reply.text_at("error")}" }

pub fn try_recording(name: Str, bytes: Int = 100, trials: Int = 100) -> Reply {
  range = json.object().put("from", 0).put("to", trials)
  body = json.object().put("name", name).put("bytes", bytes).object("trials", range)
  recorder().post("/recordings", body.finish())
}

pub fn record(name: Str, bytes: Int = 100, trials: Int = 100) {
  expect try_recording(name, bytes, trials).status() == 201
}

// Returns a list of ranges in a reply as text, such as "0-10 20-30".
pub fn ranges_at(reply: Reply, path: Str) -> Text {
  List.filled_by(reply.int_at("{path}.size"), i => range_at(reply, "{path}.{i}")).join(" ")
}

pub fn range_at(reply: Reply, path: Str) -> Text {
  "{reply.int_at("{path}.from")}-{reply.int_at("{path}.to")}"
}

// Returns a recording's searched, pending and abandoned trials, as in "0-10 | 10-100 | ".
pub fn trials_of(name: Str) -> Text {
  shown = astronomer().get("/recordings/{name}")
  ["searched", "pending", "abandoned"].map(list => ranges_at(shown, "trials.{list}")).join(" | ")
}

pub fn standing_of(name: Str) -> Text { astronomer().get("/recordings/{name}").text_at("standing") }

pub fn claims_on(name: Str) -> Int { astronomer().get("/recordings/{name}").int_at("claims.size") }

// Whether the recording's first claim is shown to end about that long from now.
pub fn expires_in(name: Str, time: Duration) -> Bool {
  astronomer().get("/recordings/{name}").is_time_near("claims.0.expires_at", time)
}

pub fn protectors(name: Str) -> Int {
  astronomer().get("/recordings/{name}").int_at("protecting_candidates")
}

pub data Job { recording: Text, trials: Text, path: Text, machine: TestClient }

pub fn try_claim(max_trials: Int = 1000, by: TestClient = machine()) -> Reply {
  by.post("/claims", json.object().put("max_trials", max_trials).finish())
}

pub fn take_job(max_trials: Int = 1000, by: TestClient = machine()) -> Job {
  reply = try_claim(max_trials, by)
  expect reply.status() == 201
  recording = reply.text_at("recording")
  path = "/recordings/{recording}/claims/{reply.text_at("id")}"
  Job { recording, trials: range_at(reply, "trials"), path, machine: by }
}

// Fills the disk with the recording "a", and claims all of its 20,000 trials.
pub fn claim_all() -> Job {
  record("a", bytes: 1000, trials: 20_000)
  take_job(20_000)
}

pub fn Job.try_report(self, pulses: [Pulse] = [], is_finished: Bool = true) -> Reply {
  body = json.object().put("pulses", pulses).put("is_finished", is_finished)
  @machine.post("{@path}/report", body.finish())
}

pub fn Job.finish(self, pulses: [Pulse] = []) { expect @try_report(pulses).status() == 200 }

// Reports pulses, and keeps the claim.
pub fn Job.report(self, pulses: [Pulse]) {
  expect @try_report(pulses, is_finished: false).status() == 200
}

pub fn Job.try_renewal(self) -> Reply { @try_report(is_finished: false) }

pub fn Job.renew(self) { @report([]) }

pub fn Job.give_back(self) { expect @machine.delete(@path).status() == 204 }

// Whether its recording still lists the claim.
pub fn Job.is_held(self) -> Bool {
  id = @path.cut_last('/').1 else panic("it has an id")
  patient(astronomer()).get("/recordings/{@recording}").contains(id)
}

// Sends pulses by the route that needs no claim.
pub fn try_send(name: Str, pulses: [Pulse], by: TestClient = machine()) -> Reply {
  by.post("/recordings/{name}/pulses", json.object().put("pulses", pulses).finish())
}

// Returns how many of the pulses were saved.
pub fn send(name: Str, pulses: [Pulse], by: TestClient = machine()) -> Int {
  reply = try_send(name, pulses, by)
  expect reply.status() == 200
  reply.int_at("saved")
}

pub fn pulse_at(time_ms: Int, beam: Int = 0, trial: Int = 0, snr: F64 = 9.5) -> Pulse {
  Pulse { time_ms, beam, trial, snr }
}

// Returns a pulse in each of that many beams.
pub fn pulses_at(time_ms: Int, beams: Int, from_beam: Int = 0, trial: Int = 0) -> List<Pulse> {
  List.filled_by(beams, i => pulse_at(time_ms, from_beam + i, trial))
}

// Returns pulses in just enough beams to be dismissed.
pub fn interference_at(time_ms: Int, trial: Int = 0) -> List<Pulse> {
  pulses_at(time_ms, beams: 8, trial: trial)
}

// Reports that many pulses at trial 5, in eight beams every 100 ms.
pub fn report_interference(job: Job, pulses: Int) {
  all = List.filled_by(pulses, n => pulse_at(100 * (n / 8), beam: n % 8, trial: 5, snr: 9.0))
  for list in all.chunks(5000) { job.report(list) }
}

// Reports that many thousands of pulses, as flashes of interference in 40 beams, a second apart.
pub fn report_storm(job: Job, thousands: Int) {
  for from in 0..thousands * 25 by 125 {
    flashes = List.filled_by(125, i => pulses_at((from + i) * 1000, beams: 40))
    pulses = flashes.flat_map(flash => flash).map(pulse => Pulse { ..pulse, snr: 9.0 })
    job.report(pulses)
  }
}

// Returns one field of each item on a list's first page.
pub fn column(path: Str, field: Str) -> List<Text> {
  page = astronomer().get(path)
  List.filled_by(page.int_at("items.size"), i => page.text_at("items.{i}.{field}"))
}

// Returns one field of each item on every page of a list. The path has to have a query.
pub fn whole_column(path: Str, field: Str) -> List<Text> {
  var values = List<Text>(), from = ""
  loop {
    page = astronomer().get("{path}&from={from}")
    for i in 0..page.int_at("items.size") { values.push(page.text_at("items.{i}.{field}")) }
    if page.json_at("next") == "null" { return values }
    from = page.text_at("next")
  }
}

pub fn candidate_ids(name: Str) -> List<Text> {
  column("/recordings/{name}/candidates?limit=200", "id")
}

pub fn statuses(name: Str) -> List<Text> { column("/recordings/{name}/candidates", "status") }

data Given is Json { verdict: Text, ends_follow_up: Bool? }

pub fn try_verdict(
  id: Str,
  verdict: Str,
  by: TestClient = astronomer(),
  ends_follow_up: Bool? = none,
) -> Reply {
  by.put("/candidates/{id}/verdict", json.encode(Given { verdict, ends_follow_up }))
}

pub fn decide(id: Str, verdict: Str) { expect try_verdict(id, verdict).status() == 200 }

pub fn event_ids(name: Str) -> List<Text> { column("/recordings/{name}/events?limit=200", "id") }

pub fn try_event_verdict(
  id: Str,
  verdict: Str,
  by: TestClient = astronomer(),
  ends_follow_up: Bool? = none,
) -> Reply {
  by.put("/events/{id}/verdict", json.encode(Given { verdict, ends_follow_up }))
}

pub fn decide_event(id: Str, verdict: Str) { expect try_event_verdict(id, verdict).status() == 200 }

pub fn try_room(bytes: Int, by: TestClient = recorder()) -> Reply {
  by.post("/disk/room", json.object().put("bytes", bytes).finish())
}

// Asks for room, and returns the names of the recordings to erase.
pub fn to_erase(bytes: Int) -> List<Text> {
  reply = try_room(bytes)
  List.filled_by(reply.int_at("erase.size"), i => reply.text_at("erase.{i}"))
}

pub fn try_erased(name: Str, by: TestClient = recorder()) -> Reply {
  by.put("/deletions/{name}/erased", "")
}
