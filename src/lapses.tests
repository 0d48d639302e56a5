// A machine that keeps reporting never loses its claim, and a silent one does.
import tasks
import server/scenarios { TestClient, checkpoint, move_clock, set_disk_fault, start, wait }
import ./scenes {
  Job, astronomer, column, free_space, machine, pause, pulse_at, record, refusal, statuses,
  take_job, to_erase, try_room, try_send, with_server,
}

with scenarios

test "many claims outlast a full disk, for as long as their machine renews them" {
  set_time_limit(120s)
  with_server(() => {
    record("a", bytes: 900, trials: 1000)
    jobs = List.filled_by(each(64, 128, 256), _ => take_job(1))
    free_space(0)
    for _ in 0..30 {
      for job in jobs { expect job.try_renewal().status() is 200 | 507 }

      _ = try_room(1000)
      expect column("/deletions", "recording").is_empty()
      wait(1m)
    }

    free_space()
    wait(5s)
    jobs[0].finish([pulse_at(1000, beam: 17, snr: 40.0)])
    expect statuses("a") == ["unresolved"]
  })
}

test "a report that's refused for a fault of its own keeps nothing" {
  with_server(() => {
    start(["CLAIM_SECONDS=5"])
    record("a", bytes: 1000, trials: 1000)
    job = take_job(100)
    for second in 0..10 {
      stray = refusal(job.try_report([pulse_at(1000, 17, 400, 40.0)], is_finished: false))
      stolen = refusal(Job { ..job, machine: machine(2) }.try_renewal())
      if second < 4 {
        expect stray == "400 not_claimed" and stolen == "403 not_holder"
      }

      wait(1s)
    }

    expect to_erase(1000) == ["a"]
  })
}

type Fault = none_at_all | little_room | no_room | failing_syncs | slow_syncs

fn Fault.begin(self) {
  free_space(if self is :little_room { 0 } else { 1 << 30 })
  disk: scenarios.DiskFault = match self {
    :none_at_all | :little_room => :ok
    :no_room => :full
    :failing_syncs => :error
    :slow_syncs => :slow(12s)
  }

  set_disk_fault(disk, optional: true)
}

type Kind = renewal | pulse | keyed | stray_pulse | from_another | unclaimed_pulse
type Seconds = Int where 2 <= it <= 7

type PauseSeconds = Int where 3 <= it <= 30

// A machine that's suspended finds that its clock has moved on, though its timers haven't.
type Pause = stopped(PauseSeconds) | suspended(PauseSeconds)

// In a round, the disk may change, some time passes, the service may be paused, and each of two
// claims may get a report.
data Round { seconds: Seconds, fault: Fault?, pause: Pause? = none, kinds: [Kind?; 2] }
type Rounds = List<Round> where it.size <= 10

const claim_time = 10s

fn now() -> Moment { Moment.from_ms(checkpoint().at) }

// A claim that has to be held until `earliest`, and that the service has to end after `latest`.
data Expected { job: Job, earliest: Moment, latest: Moment }

// Slow syncs can hold up a call for minutes, if the store is compacting its journal.
fn patient(client: TestClient) -> TestClient { client.with_timeout(10m) }

fn is_held(job: Job) -> Bool {
  patient(astronomer())
    .get("/recordings/a")
    .contains(job.path.cut_last('/').1 else panic("it has an id"))
}

fn Expected.check(self, can_save: Bool) {
  asked = now()
  if is_held(@job) { expect not can_save or asked <= @latest } else { expect now() >= @earliest }
}

// A claim that was still held has at least the time that it had left, and at most its whole time.
fn Expected.allow_for_pause(edit self, began: Moment) {
  if began < @earliest { @earliest += now() - began }
  if began < @latest { @latest = now() + claim_time + 2s }
}

fn Expected.report(edit self, kind: Kind, number: Int) {
  (sent, was_held) = (now(), is_held(@job))
  own_pulses = [pulse_at(number * 1000, trial: if @job.trials == "0-1" { 0 } else { 1 })]
  keyed = @job.machine.with_header("idempotency-key", "{number}")
  reply = match kind {
    :renewal => @job.try_renewal()
    :pulse => @job.try_report(own_pulses, is_finished: false)
    :keyed => Job { ..@job, machine: keyed }.try_renewal()
    :stray_pulse => @job.try_report([pulse_at(0, trial: 99)], is_finished: false)
    :from_another => Job { ..@job, machine: patient(machine(2)) }.try_renewal()
    :unclaimed_pulse => try_send("a", own_pulses, @job.machine)
  }

  is_by_holder = kind is not :from_another | :unclaimed_pulse
  if is_by_holder and was_held and reply.status() is 200 | 503 | 507 {
    // Only a report that came too late can find that the claim's end was already being saved.
    if sent < @earliest or is_held(@job) { @earliest = now() + claim_time - 1s }
    @latest = now() + claim_time + 2s
  }
}

fn play(rounds: [Round]) {
  with_server(() => {
    start(["CLAIM_SECONDS={claim_time.seconds()}"])
    record("a")
    var claims = List.filled_by(2, _ => Expected {
      job: take_job(1, patient(machine())),
      earliest: now() + claim_time - 1s,
      latest: now() + claim_time + 2s,
    })

    var can_save = true
    for number, round in rounds {
      if round.fault is some(fault) {
        fault.begin()
        can_save = can_save and fault is :none_at_all | :little_room
      }

      wait(1s * round.seconds)
      if round.pause is some(kind) {
        began = now()
        match kind {
          :stopped(seconds) => pause(1s * seconds)
          :suspended(seconds) => move_clock(1s * seconds)
        }

        for edit each in claims { each.allow_for_pause(began) }
      }

      for at, kind in round.kinds {
        claims[at].check(can_save)
        if kind is some(sent) { claims[at].report(sent, 2 * number + at) }
      }
    }

    // Whatever it couldn't save, it now can.
    Fault.none_at_all.begin()
    for _ in 0..10 {
      wait(1s)
      for each in claims { each.check(can_save) }
    }

    wait(1m)
    for each in claims { each.check(can_save: true) }
  })
}

test "a claim lasts a whole CLAIM_SECONDS from its holder's last sound report, and no longer" (
  rounds: Rounds,
) {
  set_time_limit(120s)
  play(rounds)
}

test "so it does with any one kind of report, through any one fault" {
  set_time_limit(120s)
  play(List.filled(6, Round { seconds: 4, fault: each(Fault.all), kinds: [each(Kind.all), none] }))
}

test "so it does if the service is paused between any two reports, whatever becomes of them" {
  set_time_limit(120s)
  length: PauseSeconds = each(3, 25)
  paused: Pause = each(:stopped(length), :suspended(length))
  play(List.filled(4, Round {
    seconds: 7,
    fault: each(Fault.all),
    pause: paused,
    kinds: [:pulse, none],
  }))
}

test "a silent claim lapses however often the service is paused" {
  with_server(() => {
    start(["CLAIM_SECONDS={claim_time.seconds()}"])
    record("a")
    job = take_job()
    for _ in 0..12 {
      pause(4s)
      wait(3s)
    }

    expect not is_held(job)
  })
}

test "a sync that freezes the service just after it has saved a report is a pause too" {
  play([
    Round { seconds: 2, fault: none, kinds: [none, none] },
    Round { seconds: 5, fault: none, kinds: [:unclaimed_pulse, :renewal] },
    Round { seconds: 3, fault: :slow_syncs, kinds: [:renewal, :renewal] },
    Round { seconds: 2, fault: :no_room, kinds: [none, :pulse] },
    Round { seconds: 2, fault: :slow_syncs, kinds: [none, :pulse] },
  ])
}

test "reports that are refused together keep their own claims, while a silent one lapses" {
  with_server(() => {
    start(["CLAIM_SECONDS={claim_time.seconds()}"])
    record("a", bytes: 900)
    jobs = List.filled_by(3, number => take_job(1, machine(1 + number % 2)))
    free_space(0)
    wait(claim_time - 2s)

    // The first claim gets two sound reports and a stray one, and the last gets only a stray one.
    sent = [(0, 0), (0, 99), (0, 0), (1, 1), (2, 99)]
    replies = simulate(only: [], () => tasks.map(sent, ((at, trial)) => {
      jobs[at].try_report([pulse_at(0, trial: trial)]).status()
    }))

    expect replies == [507, 400, 507, 507, 400]
    wait(claim_time - 2s)
    expect jobs.map(job => is_held(job)) == [true, true, false]
  })
}
