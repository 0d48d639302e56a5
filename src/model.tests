// Runs generated nights against the server, and holds its replies to a plain model of the brief.
// The model shares no code with the server.
import server/scenarios { kill, move_clock, start, wait }
import ./candidate { Pulse }
import ./scenes {
  Job, astronomer, candidate_ids, claims_on, column, interference_at, machine, pulse_at, pulses_at,
  ranges_at, refusal, run_for, send, take_job, to_erase, trials_of, try_erased, try_recording,
  try_send, try_verdict, with_server,
}

with scenarios

type Few = Int where 0 <= it <= 5

// Four beams, at a time and place that other reports may share, border on or just miss.
data Glimpse { time: Few, place: Few }

type Find = nothing | sky_pulse | interference | glimpse(Glimpse)

type Verdict = keep | reject | end_follow_up

type Step =
  | add(Few, Few)
  | start_job(Few)
  | search(Few, Find)
  | report(Few, Glimpse)
  | finish(Few, Find)
  | send(Few, Few, Find)
  | give_back(Few)
  | idle
  | lapse
  | outage
  | judge(Few, Verdict)
  | ask_room(Few)
  | erase(Few)

type Mark = waiting | claimed | searched | lost

data Seen { pulse: Pulse, status: Text }

data File {
  bytes: Int,
  marks: List<Mark>,      // one for each trial
  seen: List<Seen> = [],  // in the order that the server lists them
  failed_to: Int = 0,     // the end of the latest claim that lapsed or was given back
  is_released: Bool = false,
  is_erased: Bool = false,
}

fn File.may_go(self) -> Bool {
  not @is_released
    and not @marks.has(:claimed)
    and not @seen.any(each => each.status is "unresolved" | "follow_up")
}

fn are_neighbors(a: Pulse, b: Pulse) -> Bool {
  (a.time_ms - b.time_ms).abs() <= 50 and (a.trial - b.trial).abs() <= 50
}

fn File.see(edit self, pulses: [Pulse]) {
  for pulse in pulses {
    if not @seen.any(each => each.pulse == pulse) {
      @seen.push(Seen { pulse, status: "unresolved" })
    }
  }

  @seen.sort_by(each => (each.pulse.time_ms, each.pulse.beam, each.pulse.trial))
  for at in 0..@seen.size {
    near = @seen.filter(other => are_neighbors(other.pulse, @seen[at].pulse))
    if @seen[at].status == "unresolved" and Set.of(near.map(other => other.pulse.beam)).size >= 8 {
      @seen[at].status = "interference"
    }
  }
}

// Returns the runs of trials that have one of these marks, as in "0-2 4-5".
fn File.runs(self, wanted: [Mark]) -> Text {
  var runs = List<Text>(), from = 0
  for to in 0..=@marks.size {
    if to < @marks.size and wanted.has(@marks[to]) { continue }
    if from < to { runs.push("{from}-{to}") }
    from = to + 1
  }

  runs.join(" ")
}

// Returns the trials of its next claim.
fn File.next_claim(self, size: Int) -> Text {
  waiting = List.filled_by(@marks.size, i => i).filter(trial => @marks[trial] is :waiting)
  from = waiting.filter(trial => trial >= @failed_to).min() else waiting[0]
  var to = from
  while to < from + size and waiting.has(to) { to += 1 }
  "{from}-{to}"
}

// A file's name is its position.
type Night {
  files: List<File> = [],
  jobs: List<Job> = [],
  quiet: Set<Text> = Set(),  // the paths of the jobs that have gone six minutes without a report
  timers: Map<Text, Int> = Map(),  // by path, `seconds` when a job's time last began
  seconds: Int = 0,
  reports: Int = 0,
}

fn number(text: Str) -> Int { text.to_int() else panic("not a number") }

fn Night.mark(edit self, job: Job, was: Mark, now: Mark) {
  ends = job.trials.split('-').map(end => number(end))
  for trial in ends[0]..ends[1] {
    expect @files[number(job.recording)].marks[trial] == was
    @files[number(job.recording)].marks[trial] = now
  }
}

// Gives the jobs their whole time. A second then passes, so that later ones don't lapse with these.
fn Night.restart_timers(edit self, jobs: [Job]) {
  for job in jobs {
    @timers[copy job.path] = @seconds
    _ = @quiet.swap_remove(job.path)
  }

  wait(1s)
  @seconds += 1
}

// Ends claims that have lapsed, or one that's given back.
fn Night.take_back(edit self, jobs: [Job]) {
  for job in jobs { @mark(job, :claimed, :waiting) }
  for name, its_jobs in jobs.group_by(job => copy job.recording) {
    ends = its_jobs.map(
      job => (
        @timers.get(job.path) else panic("a job has a timer"),
        number(job.trials.split('-').list()[1]),
      )
    )
    @files[number(name)].failed_to = ends.max()?.1 else panic("a group has a job")
  }
}

fn Night.start(edit self, size: Few) -> Bool {
  if not @files.any(file => file.marks.has(:waiting)) { return false }
  job = take_job(size + 1, machine(1 + @jobs.size % 2))
  expect job.trials == @files[number(job.recording)].next_claim(size + 1)
  @mark(job, :waiting, :claimed)
  @restart_timers([job])
  @jobs.push(job)
  true
}

fn Night.pulses(edit self, find: Find, trial: Int) -> List<Pulse> {
  @reports += 1  // A lone pulse or a flash of interference has a second to itself.
  match find {
    :nothing => []
    :interference => interference_at(@reports * 1000, trial: trial)
    :sky_pulse => [pulse_at(@reports * 1000, trial: trial)]
    :glimpse(Glimpse { time, place }) => pulses_at(
      [0, 0, 50, 51, 100, 101][time],
      4,
      from_beam: [0, 4, 0, 4, 3, 8][place],
      trial: trial,
    )
  }
}

fn Night.report(edit self, job: Job, find: Find, is_finished: Bool) {
  pulses = @pulses(find, number(job.trials.cut('-').0))
  expect job.try_report(pulses, is_finished).status() == 200
  @files[number(job.recording)].see(pulses)
  @compare_candidates(job.recording)
  if is_finished { @mark(job, :claimed, :searched) } else { @restart_timers([job]) }
}

fn Night.finish(edit self, job: Job, find: Find) { @report(job, find, is_finished: true) }

// This changes no mark, job or `failed_to`, and a quiet job stays quiet.
fn Night.send(edit self, name: Int, trial: Int, find: Find) {
  pulses = @pulses(find, trial)
  reply = try_send("{name}", pulses, machine(1 + @reports % 2))
  var file = copy @files[name]
  file.see(pulses)
  if pulses.any(pulse => pulse.trial >= file.marks.size) {
    expect refusal(reply) == "400 not_requested"
  } else if file.is_released and file.seen.any(each => each.status == "unresolved") {
    expect refusal(reply) == "409 released"
  } else {
    expect reply.int_at("saved") == file.seen.size - @files[name].seen.size
    if file.is_erased { file.seen.retain(each => each.status != "interference") }
    @files[name] = file
  }

  @compare_candidates("{name}")
}

fn Night.compare_candidates(self, name: Str) {
  expect column("/recordings/{name}/candidates?limit=200", "status")
    == @files[number(name)].seen.map(each => each.status)
}

// A claim lasts ten minutes, so it survives one of these, but not two without a report between.
fn Night.idle(edit self) {
  wait(6m)
  lapsed = @jobs.filter(job => @quiet.has(job.path))
  for job in lapsed { expect job.try_report().status() == 409 }
  @take_back(lapsed)
  @jobs = @jobs.filter(job => not @quiet.has(job.path))
  @quiet = Set.of(@jobs.map(job => copy job.path))
}

// Judges a file's last candidate.
fn Night.judge(edit self, name: Int, verdict: Verdict) {
  id = candidate_ids("{name}").last() else return
  edit file = @files[name]
  last = file.seen.size - 1
  is_refused = match verdict {
    :keep => file.is_released
    :reject => file.seen[last].status == "follow_up"
    :end_follow_up => false
  }

  status = if verdict is :keep { "follow_up" } else { "rejected" }
  ends_follow_up = if verdict is :end_follow_up { some(true) } else { none }
  expect try_verdict(id, status, astronomer(), ends_follow_up).status()
    == if is_refused { 409 } else { 200 }
  if not is_refused { file.seen[last].status = status }
}

fn Night.ask_room(edit self, bytes: Int) {
  needed = bytes - 1000 + @files.filter(file => not file.is_released).sum(file => file.bytes)
  could_free = @files.filter(file => file.may_go()).sum(file => file.bytes)
  var freed = 0, given_up = List<Int>(), finished = List<Int>()
  for name in to_erase(bytes) {
    edit file = @files[number(name)]
    expect not file.is_erased
    if file.is_released { continue }
    expect file.may_go() and needed > 0
    if file.marks.has(:waiting) { given_up.push(file.bytes) } else { finished.push(number(name)) }
    expect ranges_at(astronomer().get("/deletions/{name}"), "lost") == file.runs([:waiting])
    file.marks = file.marks.map(mark => if mark is :waiting { Mark.lost } else { mark })
    file.is_released = true
    freed += file.bytes
  }

  if could_free >= needed { expect freed >= needed }

  // Of the fully searched, no older file stays, and the room wouldn't be made without the newest.
  if finished.max() is some(newest) {
    expect freed - given_up.sum() - @files[newest].bytes < needed
    expect not @files[..newest].any(file => file.may_go() and not file.marks.has(:waiting))
  }

  for size in given_up {
    expect freed - size < needed and needed <= freed
    expect not @files.any(file => file.may_go() and not file.marks.has(:waiting))
  }
}

fn Night.step(edit self, step: Step) {
  match step {
    :add(size, trials) => {
      bytes = 100 + 50 * size
      fits = bytes + @files.filter(file => not file.is_erased).sum(file => file.bytes) <= 1000
      expect try_recording("{@files.size}", bytes, trials + 1).status()
        == if fits { 201 } else { 409 }
      if fits {
        @files.push(File { bytes, marks: List.filled(trials + 1, Mark.waiting) })
      }
    }
    :start_job(size) => _ = @start(size)
    :search(size, find) => if @start(size) { @finish(@jobs.remove(@jobs.size - 1), find) }
    :report(which, glimpse) => if @jobs.size > 0 {
      @report(@jobs[which % @jobs.size], :glimpse(glimpse), is_finished: false)
    }
    :finish(which, find) => if @jobs.size > 0 { @finish(@jobs.remove(which % @jobs.size), find) }
    :send(which, trial, find) => if @files.size > 0 { @send(which % @files.size, trial, find) }
    :give_back(which) => if @jobs.size > 0 {
      job = @jobs.remove(which % @jobs.size)
      job.give_back()
      @take_back([job])
    }
    :idle => @idle()
    :lapse => {
      run_for(11m)
      @take_back(replace(edit @jobs, []))
    }
    :outage => {
      kill()
      move_clock(20m)
      start([])
      @restart_timers(@jobs)
    }
    :judge(which, verdict) => if @files.size > 0 { @judge(which % @files.size, verdict) }
    :ask_room(amount) => @ask_room(250 + 150 * amount)
    :erase(which) => if @files.size > 0 {
      at = which % @files.size
      expect try_erased("{at}").status() == if @files[at].is_released { 204 } else { 409 }
      @files[at].is_erased = @files[at].is_released
      if @files[at].is_erased {
        @files[at].seen.retain(each => each.status != "interference")
      }
    }
  }
}

fn run_night(steps: [Step]) {
  with_server(() => {
    var night = Night {}
    for step in steps { night.step(step) }

    for name, file in night.files {
      lists = [file.runs([:searched]), file.runs([:waiting, :claimed]), file.runs([:lost])]
      expect trials_of("{name}") == lists.join(" | ")
      expect claims_on("{name}") == night.jobs.count(job => job.recording == "{name}")
      night.compare_candidates("{name}")
    }
  })
}

type Steps = List<Step> where it.size <= 30

test "a night of searching and deleting agrees with the model" (steps: Steps) {
  set_time_limit(120s)
  opening: List<Step> = [:add(0, 1), :add(3, 3), :add(1, 5), :add(4, 2)]
  run_night(opening + steps + [:ask_room(2)])
}

type Glimpses = List<(Few, Glimpse)> where 2 <= it.size <= 12

// Few ordinary nights have two glimpses in one recording, so these nights have little else.
test "interference that arrives in parts agrees with the model" (
  glimpses: Glimpses,
  verdict: Verdict,
) {
  set_time_limit(120s)

  // Two machines share the first recording, and one of them also has the second.
  var steps: List<Step> = [:add(5, 1), :add(5, 2), :start_job(0), :start_job(0), :start_job(5)]
  for at, (which, glimpse) in glimpses {
    steps.push(:report(which, glimpse))
    if at == 3 { steps.push(:judge(0, verdict)) }
  }

  run_night(steps + List<Step>.filled(3, :finish(0, :nothing)) + [:ask_room(5)])
}

type Finds = List<(Few, Find)> where 1 <= it.size <= 4

// Few ordinary nights send pulses at each stage of one recording's life.
test "pulses that are sent at any stage agree with the model" (finds: Finds) {
  set_time_limit(120s)
  var steps: List<Step> = [:add(5, 4)]
  stages: List<Step> = [:start_job(1), :idle, :idle, :judge(0, :reject), :ask_room(5), :erase(0)]
  first = each(0..stages.size)
  for at, stage in stages {
    steps.push(stage)
    if at >= first {
      steps.extend(finds.map(((trial, find)) => Step.send(0, trial, find)))
    }
  }

  run_night(steps)
}

type Turn = finish | give_back | renew_and_idle | outage
type Turns = List<(Few, Turn)> where 2 <= it.size <= 8

// Few ordinary nights return to a recording whose claim has failed, so these have only one.
test "claims that fail in any order agree with the model" (turns: Turns) {
  set_time_limit(120s)
  var steps: List<Step> = [:add(5, 5), :start_job(0), :start_job(1)]
  for (which, turn) in turns {
    match turn {
      :finish => steps.push(:finish(which, :nothing))
      :give_back => steps.push(:give_back(which))
      :renew_and_idle => steps.append([:report(which, Glimpse { time: 0, place: 0 }), :idle])
      :outage => steps.push(:outage)
    }

    steps.push(:start_job(which / 2))
  }

  run_night(steps)
}

test "only the claims that have gone quiet lapse, and only their recordings can go" {
  run_night([
    :add(5, 1),
    :add(5, 2),
    :start_job(0),
    :start_job(0),
    :start_job(5),
    :idle,
    :ask_room(5),
    :report(1, Glimpse { time: 0, place: 0 }),
    :report(1, Glimpse { time: 2, place: 1 }),
    :idle,
    :ask_room(3),
  ])
}
