// Runs generated nights against the server, and holds its replies to a plain model of the brief.
// The model shares no code with the server.
import server/scenarios { move_clock, wait }
import ./scenes {
  Job, astronomer, burst, candidate_ids, machine, ranges_at, sighting, statuses, take_job, to_erase,
  trials_of, try_erased, try_recording, try_verdict, with_server,
}

with scenarios

type Few = Int where 0 <= it <= 5
type Find = nothing | sky_pulse | interference

type Step =
  | add(Few, Few)
  | start_job(Few)
  | search(Few, Find)
  | finish(Few, Find)
  | give_back(Few)
  | lapse
  | judge(Few, Bool)
  | ask_room(Few)
  | erase(Few)

type Mark = waiting | claimed | searched | lost

data File {
  bytes: Int,
  marks: List<Mark>,         // one for each trial
  holds: Set<Text> = Set(),  // the ids of the candidates that protect it
  is_released: Bool = false,
  is_erased: Bool = false,
}

fn File.may_go(self) -> Bool {
  not @is_released and not @marks.has(:claimed) and @holds.is_empty()
}

// Returns the runs of trials that have one of these marks, as in "0-2 4-5".
fn File.runs(self, wanted: [Mark]) -> Text {
  var runs = List<Text>(), from = 0
  for to in 0..=@marks.size {
    if to < @marks.size and wanted.has(@marks[to]) { continue }
    if from < to { runs.push("{from}-{to}") }
    from = to + 1
  }

  runs.join(" ")
}

// A file's name is its position.
type Night { files: List<File> = [], jobs: List<Job> = [], reports: Int = 0 }

fn number(text: Str) -> Int { text.to_int() else panic("not a number") }

fn Night.mark(edit self, job: Job, was: Mark, now: Mark) {
  ends = job.trials.split('-').map(end => number(end))
  for trial in ends[0]..ends[1] {
    expect @files[number(job.recording)].marks[trial] == was
    @files[number(job.recording)].marks[trial] = now
  }
}

fn Night.start(edit self, size: Few) -> Bool {
  if not @files.any(file => file.marks.has(:waiting)) { return false }
  job = take_job(size + 1, machine(1 + @jobs.size % 2))
  @mark(job, :waiting, :claimed)
  @jobs.push(job)
  true
}

fn Night.finish(edit self, job: Job, find: Find) {
  @reports += 1  // Each report has a later second to itself, so its pulses are listed last.
  trial = number(job.trials.cut('-').0)
  match find {
    :nothing => job.finish()
    :interference => job.finish(burst(@reports * 1000, trial: trial))
    :sky_pulse => {
      job.finish([sighting(@reports * 1000, trial: trial)])
      id = candidate_ids(job.recording).last() else panic("the pulse is lost")
      @files[number(job.recording)].holds.add(id)
    }
  }

  @mark(job, :claimed, :searched)
}

fn Night.ask_room(edit self, bytes: Int) {
  needed = bytes - 1000 + @files.filter(file => not file.is_released).sum(file => file.bytes)
  could_free = @files.filter(file => file.may_go()).sum(file => file.bytes)
  var freed = 0, given_up = List<Int>(), finished = List<Int>()
  for name in to_erase(bytes) {
    edit file = @files[number(name)]
    expect not file.is_erased
    if file.is_released { continue }
    expect file.may_go() and needed > 0
    if file.marks.has(:waiting) { given_up.push(file.bytes) } else { finished.push(number(name)) }
    expect ranges_at(astronomer().get("/deletions/{name}"), "lost") == file.runs([:waiting])
    file.marks = file.marks.map(mark => if mark is :waiting { Mark.lost } else { mark })
    file.is_released = true
    freed += file.bytes
  }

  if could_free >= needed { expect freed >= needed }

  // Of the fully searched, no older file stays, and the room wouldn't be made without the newest.
  if finished.max() is some(newest) {
    expect freed - given_up.sum() - @files[newest].bytes < needed
    expect not @files[..newest].any(file => file.may_go() and not file.marks.has(:waiting))
  }

  for size in given_up {
    expect freed - size < needed and needed <= freed
    expect not @files.any(file => file.may_go() and not file.marks.has(:waiting))
  }
}

fn Night.step(edit self, step: Step) {
  match step {
    :add(size, trials) => {
      bytes = 100 + 50 * size
      fits = bytes + @files.filter(file => not file.is_erased).sum(file => file.bytes) <= 1000
      expect try_recording("{@files.size}", bytes, trials + 1).status()
        == if fits { 201 } else { 409 }
      if fits {
        @files.push(File { bytes, marks: List.filled(trials + 1, Mark.waiting) })
      }
    }
    :start_job(size) => _ = @start(size)
    :search(size, find) => if @start(size) { @finish(@jobs.remove(@jobs.size - 1), find) }
    :finish(which, find) => if @jobs.size > 0 { @finish(@jobs.remove(which % @jobs.size), find) }
    :give_back(which) => if @jobs.size > 0 {
      job = @jobs.remove(which % @jobs.size)
      job.give_back()
      @mark(job, :claimed, :waiting)
    }
    :lapse => {
      move_clock(11m)
      wait(5s)
      while @jobs.pop() is some(job) { @mark(job, :claimed, :waiting) }
    }
    :judge(which, keeps) => if @files.size > 0 {
      at = which % @files.size
      id = candidate_ids("{at}").last() else return
      is_too_late = keeps and @files[at].is_released
      reply = try_verdict(id, if keeps { "follow_up" } else { "rejected" })
      expect reply.status() == if is_too_late { 409 } else { 200 }
      if is_too_late { return }
      if keeps { @files[at].holds.add(id) } else { _ = @files[at].holds.swap_remove(id) }
    }
    :ask_room(amount) => @ask_room(250 + 150 * amount)
    :erase(which) => if @files.size > 0 {
      at = which % @files.size
      expect try_erased("{at}").status() == if @files[at].is_released { 204 } else { 409 }
      @files[at].is_erased = @files[at].is_released
    }
  }
}

type Steps = List<Step> where it.size <= 30

test "a night of searching and deleting agrees with the model" (steps: Steps) {
  set_time_limit(120s)
  with_server(() => {
    var night = Night {}
    opening: List<Step> = [:add(0, 1), :add(3, 3), :add(1, 5), :add(4, 2)]
    for step in opening + steps + [:ask_room(2)] { night.step(step) }

    for name, file in night.files {
      lists = [file.runs([:searched]), file.runs([:waiting, :claimed]), file.runs([:lost])]
      expect trials_of("{name}") == lists.join(" | ")
    }
  })
}
