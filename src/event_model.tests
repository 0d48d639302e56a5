// Crowds one recording with pulses and verdicts, and holds its statuses and events to a plain model
// that compares every pair. The model shares no code with the server.
import server/scenarios { kill, start }
import ./candidate { Pulse }
import ./scenes {
  Job, astronomer, candidate_ids, claim_all, pulse_at, range_at, refusal, send, try_event_verdict,
  try_verdict, with_server,
}

with scenarios

type Few = Int where 0 <= it <= 5
type Gap = Int where 0 <= it <= 2

data Drawn { time_ms: Few, beam: Few, trial: Few, snr: Gap }

fn Drawn.pulse(self) -> Pulse { pulse_at(@time_ms, @beam, @trial, 8.0 + F64(@snr)) }

type Verdict = follow_up | rejected
type Report = List<Drawn> where 1 <= it.size <= 6

type Step =
  | report(Report)
  | send(Report)
  | judge_candidate(Few, Verdict)
  | judge_event(Few, Verdict, Bool)  // by an id that may have been shown long ago
  | restart(Gap, Gap)

data Seen { pulse: Pulse, status: Text }

// An event's pulses, in order, and their status.
data Group { pulses: List<Pulse>, status: Text }

type Model {
  window_ms: Int = 1,
  near_trials: Int = 1,
  seen: List<Seen> = [],
  shown: Map<Text, Group> = Map(),  // by every id that the server has given
}

fn order(pulse: Pulse) -> (Int, Int, Int) { (pulse.time_ms, pulse.beam, pulse.trial) }

fn Group.peak(self) -> Pulse { @pulses.sorted_by(pulse => (-pulse.snr, order(pulse)))[0] }

fn Model.are_neighbors(self, a: Pulse, b: Pulse) -> Bool {
  (a.time_ms - b.time_ms).abs() <= @window_ms and (a.trial - b.trial).abs() <= @near_trials
}

fn Model.see(edit self, pulses: [Pulse]) {
  for pulse in pulses {
    if not @seen.any(each => order(each.pulse) == order(pulse)) {
      @seen.push(Seen { pulse, status: "unresolved" })
    }
  }

  @seen.sort_by(each => order(each.pulse))
  for at in 0..@seen.size {
    beams = Set.of(
      @seen
        .filter(other => @are_neighbors(other.pulse, @seen[at].pulse))
        .map(other => other.pulse.beam)
    )
    if @seen[at].status == "unresolved" and beams.size >= 4 { @seen[at].status = "interference" }
  }
}

fn Model.group_of(self, first: Seen) -> Group {
  alike = @seen.filter(each => each.status == first.status).map(each => each.pulse)
  var pulses: List<Pulse> = [first.pulse]
  loop {
    grown = alike.filter(each => pulses.any(known => @are_neighbors(each, known)))
    if grown == pulses { return Group { pulses, status: first.status } }
    pulses = grown
  }
}

fn Model.groups(self) -> List<Group> {
  var groups = List<Group>()
  for each in @seen { _ = groups.push_unique(@group_of(each)) }
  groups.sorted_by(group => order(group.peak()))
}

fn Model.compare(edit self) {
  candidates = astronomer().get("/recordings/a/candidates?limit=200")
  expect List.filled_by(
    candidates.int_at("items.size"),
    i => candidates.text_at("items.{i}.status"),
  ) == @seen.map(each => copy each.status)

  (page, groups) = (astronomer().get("/recordings/a/events?limit=200"), @groups())
  expect page.int_at("items.size") == groups.size
  for at, group in groups {
    (item, pulses) = ("items.{at}", group.pulses)
    trials = pulses.map(pulse => pulse.trial).sorted()
    beams = Set.of(pulses.map(pulse => pulse.beam)).keys().sorted().map(beam => "{beam}")
    peak = @seen.find_where(each => each.pulse == group.peak()) else panic("a peak was seen")
    expect page.text_at("{item}.status") == group.status
      and page.int_at("{item}.pulses") == pulses.size
    expect page.json_at("{item}.beams") == "[{beams.join(",")}]"
    expect page.int_at("{item}.first_ms") == pulses[0].time_ms
    expect page.int_at("{item}.last_ms") == pulses[pulses.size - 1].time_ms
    expect range_at(page, "{item}.trials") == "{trials[0]}-{trials[trials.size - 1] + 1}"
    expect page.json_at("{item}.peak") == candidates.json_at("items.{peak}")

    // One id never stands for two events, and one event never has two ids.
    id = page.text_at("{item}.id")
    expect @shown.all((earlier, its_group) => (earlier == id) == (its_group == group))
    @shown[id] = group
  }
}

fn Model.judge_event(edit self, id: Str, verdict: Verdict, ends_follow_up: Bool) {
  group = @shown[id]
  reply = try_event_verdict(id, verdict.name, astronomer(), ends_follow_up)
  if not @groups().has(group) {
    expect refusal(reply) == "409 event_changed"
  } else if group.status == "follow_up" and verdict is :rejected and not ends_follow_up {
    expect refusal(reply) == "409 kept_for_follow_up"
  } else {
    for edit each in @seen {
      if group.pulses.has(each.pulse) { each.status = verdict.name }
    }

    @compare()
    expect @shown[reply.text_at("id")]
      == @group_of(Seen { pulse: group.peak(), status: verdict.name })
  }
}

fn Model.step(edit self, job: Job, step: Step) {
  match step {
    :report(drawn) => {
      pulses = drawn.map(each => each.pulse())
      job.report(pulses)
      @see(pulses)
    }
    :send(drawn) => {
      (pulses, known) = (drawn.map(each => each.pulse()), @seen.size)
      @see(pulses)
      expect send("a", pulses) == @seen.size - known
    }
    :judge_candidate(which, verdict) => {
      at = which % @seen.size
      expect try_verdict(candidate_ids("a")[at], verdict.name, ends_follow_up: true).status() == 200
      @seen[at].status = verdict.name
    }
    :judge_event(which, verdict, ends_follow_up) => {
      newest_first = @shown.keys().reversed()
      @judge_event(newest_first[which % newest_first.size], verdict, ends_follow_up)
    }
    :restart(window_ms, near_trials) => {
      (@window_ms, @near_trials) = (window_ms, near_trials)
      kill()
      start([
        "INTERFERENCE_BEAMS=4",
        "INTERFERENCE_WINDOW_MS={window_ms}",
        "NEAR_TRIALS={near_trials}",
      ])
    }
  }

  @compare()
}

type Steps = List<Step> where it.size <= 20

test "events agree with the model, whatever order reports, verdicts and restarts come in" (
  first: Report,
  second: Report,
  steps: Steps,
) {
  set_time_limit(120s)
  with_server(() => {
    job = claim_all()
    var model = Model {}
    opening: List<Step> = [:restart(1, 1), :report(first), :report(second)]
    for step in opening + steps { model.step(job, step) }
  })
}
