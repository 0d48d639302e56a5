// Holds the time when a claim ends to two plain models: one for reports, disk faults and pauses,
// and one for starts. They share no code with the server.
import server/scenarios { checkpoint, move_clock, set_disk_fault, start, wait }
import ./scenes {
  Job, expires_in, free_space, machine, outage, patient, pause, pulse_at, record, run_for, take_job,
  to_erase, try_send, with_server,
}

with scenarios

type Fault = none_at_all | little_room | no_room | failing_syncs | slow_syncs

fn Fault.begin(self) {
  free_space(if self is :little_room { 0 } else { 1 << 30 })
  disk: scenarios.DiskFault = match self {
    :none_at_all | :little_room => :ok
    :no_room => :full
    :failing_syncs => :error
    :slow_syncs => :slow(12s)
  }

  set_disk_fault(disk, optional: true)
}

type Kind = renewal | pulse | keyed | stray_pulse | from_another | sent_pulse
type Seconds = Int where 2 <= it <= 7

type PauseSeconds = Int where 3 <= it <= 30

// A machine that's suspended finds that its clock has moved on, though its timers haven't.
type Pause = stopped(PauseSeconds) | suspended(PauseSeconds)

// In a round, the disk may change, some time passes, the service may be paused, and each of two
// claims may get a report.
data Round { seconds: Seconds, fault: Fault?, pause: Pause? = none, kinds: [Kind?; 2] }
type Rounds = List<Round> where it.size <= 10

const claim_time = 10s

fn now() -> Moment { Moment.from_ms(checkpoint().at) }

// A claim that has to be held until `earliest`, and that the service has to end after `latest`.
data Expected { job: Job, earliest: Moment, latest: Moment }

fn Expected.check(self, can_save: Bool) {
  asked = now()
  if @job.is_held() { expect not can_save or asked <= @latest } else { expect now() >= @earliest }
}

// A claim that was still held has at least the time that it had left, and at most its whole time.
fn Expected.allow_for_pause(edit self, began: Moment) {
  if began < @earliest { @earliest += now() - began }
  if began < @latest { @latest = now() + claim_time + 2s }
}

fn Expected.report(edit self, kind: Kind, number: Int) {
  (sent, was_held) = (now(), @job.is_held())
  own_pulses = [pulse_at(number * 1000, trial: if @job.trials == "0-1" { 0 } else { 1 })]
  keyed = @job.machine.with_header("idempotency-key", "{number}")
  reply = match kind {
    :renewal => @job.try_renewal()
    :pulse => @job.try_report(own_pulses, is_finished: false)
    :keyed => Job { ..@job, machine: keyed }.try_renewal()
    :stray_pulse => @job.try_report([pulse_at(0, trial: 99)], is_finished: false)
    :from_another => Job { ..@job, machine: patient(machine(2)) }.try_renewal()
    :sent_pulse => try_send("a", own_pulses, @job.machine)
  }

  is_by_holder = kind is not :from_another | :sent_pulse
  if is_by_holder and was_held and reply.status() is 200 | 503 | 507 {
    // Only a report that came too late can find that the claim's end was already being saved.
    if sent < @earliest or @job.is_held() { @earliest = now() + claim_time - 1s }
    @latest = now() + claim_time + 2s
  }
}

fn play(rounds: [Round]) {
  with_server(() => {
    start(["CLAIM_SECONDS={claim_time.seconds()}"])
    record("a")
    var claims = List.filled_by(2, _ => Expected {
      job: take_job(1, patient(machine())),
      earliest: now() + claim_time - 1s,
      latest: now() + claim_time + 2s,
    })

    var can_save = true
    for number, round in rounds {
      if round.fault is some(fault) {
        fault.begin()
        can_save = can_save and fault is :none_at_all | :little_room
      }

      wait(1s * round.seconds)
      if round.pause is some(kind) {
        began = now()
        match kind {
          :stopped(seconds) => pause(1s * seconds)
          :suspended(seconds) => move_clock(1s * seconds)
        }

        for edit each in claims { each.allow_for_pause(began) }
      }

      for at, kind in round.kinds {
        claims[at].check(can_save)
        if kind is some(sent) { claims[at].report(sent, 2 * number + at) }
      }
    }

    // Whatever it couldn't save, it now can.
    Fault.none_at_all.begin()
    for _ in 0..10 {
      wait(1s)
      for each in claims { each.check(can_save) }
    }

    wait(1m)
    for each in claims { each.check(can_save: true) }
  })
}

test "a claim lasts a whole CLAIM_SECONDS from its holder's last sound report, and no longer" (
  rounds: Rounds,
) {
  set_time_limit(120s)
  play(rounds)
}

test "a claim ends on time with any one kind of report, through any one fault" {
  set_time_limit(120s)
  play(List.filled(6, Round { seconds: 4, fault: each(Fault.all), kinds: [each(Kind.all), none] }))
}

test "a claim ends on time if the service is paused between reports, whatever becomes of them" {
  set_time_limit(120s)
  length: PauseSeconds = each(3, 25)
  paused: Pause = each(:stopped(length), :suspended(length))
  play(List.filled(4, Round {
    seconds: 7,
    fault: each(Fault.all),
    pause: paused,
    kinds: [:pulse, none],
  }))
}

test "a sync that freezes the service just after it has saved a report counts as a pause" {
  play([
    Round { seconds: 2, fault: none, kinds: [none, none] },
    Round { seconds: 5, fault: none, kinds: [:sent_pulse, :renewal] },
    Round { seconds: 3, fault: :slow_syncs, kinds: [:renewal, :renewal] },
    Round { seconds: 2, fault: :no_room, kinds: [none, :pulse] },
    Round { seconds: 2, fault: :slow_syncs, kinds: [none, :pulse] },
  ])
}

type Minutes = Int where 1 <= it <= 20

// Each is half a minute from a whole one, so that no step ends just as a claim does.
table Setting | seconds: Int {
  short       | 90
  usual       | 630
  long        | 1830
}

type Step = run(Minutes) | restart(Minutes, Setting) | renew
type Steps = List<Step> where it.size <= 8

test "a claim gets its full time from each start, is never shortened, and never comes back" (
  steps: Steps,
  is_full: Bool,
) {
  set_time_limit(120s)
  with_server(() => {
    record("a", bytes: 900)
    start(["CLAIM_SECONDS=630"])
    job = take_job()
    if is_full { free_space(0) }

    var whole_time = 630s, left = 630s
    for step in steps {
      match step {
        :run(minutes) => {
          run_for(1m * minutes)
          left -= 1m * minutes
        }
        :restart(minutes, setting) => {
          outage(1m * minutes, ["CLAIM_SECONDS={setting.seconds}"])
          whole_time = Duration.from_seconds(setting.seconds)
          if left > 0s { left = max(left - 1m * minutes, whole_time) }
        }
        :renew => {
          expect job.try_renewal().status() == if left > 0s { 200 } else { 409 }
          if left > 0s { left = whole_time }
        }
      }

      if left > 0s { expect expires_in("a", left) }
      expect to_erase(1000).is_empty() == (left > 0s)
    }
  })
}
