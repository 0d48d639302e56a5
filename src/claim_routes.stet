// The routes by which machines take searches and say what they find.
import json { Json }
import system
import server/http { Created, Reply, Request, Response, SignedIn }
import server/verbs { Verbs }
import ./access { Machine }
import ./candidate { Pulse }
import ./coverage { Claim, Range, Trial }
import ./grace
import ./intake
import ./lapses
import ./policy
import ./queue
import ./reserve
import ./state { database }

pub fn add_routes(edit router: http.Router<Text>) {
  router.write("POST /claims", hand_out)

  // New pulses can have any number of judged neighbors, so only the service's own memory limits
  // them.
  router.with(http.Options { max_body: 1 << 20, cpu: 10s, memory: system.no_limit }, group => {
    group.write("POST /recordings/:name/claims/:id/report", report)
    group.write("POST /recordings/:name/pulses", send_pulses)
  })

  router.write("DELETE /recordings/:name/claims/:id", give_back)
  router.background(grace.keep_watch)
  router.background(lapses.keep_lapsing)
}

type TrialCount = Trial where it > 0

data JobWanted is Json { max_trials: TrialCount }
data JobView is Json { id: Text, recording: Text, trials: Range, expires_at: Moment }

fn hand_out(machine: Machine, request: Request, wanted: JobWanted) -> Response {
  database.write(request, machine.caller, (state, tx) => {
    id = tx.new_id()
    expires_at = tx.now + policy.current().claim_time
    holder = Claim { id, machine: tx.user_id, expires_at }
    job = queue.claim_next(edit state, holder, wanted.max_trials) else return http.empty(204)
    Created(JobView { id, recording: job.recording, trials: job.trials, expires_at }).respond()
  })
}

type Pulses = List<Pulse> where it.size <= 5000, "can have at most 5,000 in one report"

data Report is Json { pulses: Pulses, is_finished: Bool }

// `expires_at` is left out once the claim has ended.
data Receipt is Json { expires_at: Moment? }

// Only its holder's report can keep a claim. Any other is refused, unless it's a repeat.
fn report(
  machine: Machine,
  request: Request,
  name: Str,
  id: Str,
  body: http.Later<Report>,
) -> Response {
  holder = queue.own_claim(database.state(), name, id, machine.caller.id)
    else return save_report(machine, request, name, id, body.read())

  grace.hear_report(holder, () => save_report(machine, request, name, id, body.read()))
}

// A report that doesn't finish its claim renews it.
fn save_report(machine: Machine, request: Request, name: Str, id: Str, given: Report) -> Response {
  claim if not given.pulses.is_empty() { reserve.write_with_reserve never called }

  reserve.write_report(machine, request, name, given.pulses, given.is_finished, (state, tx) => {
    (found, held) = queue.find_claim(state, name, id)
    access.require_holder(tx, held.holder)

    var recording = found
    chosen = policy.current()
    expires_at = if given.is_finished { none } else { some(tx.now + chosen.claim_time) }
    if expires_at is some(later) { recording.renew(held, later) } else { recording.finish(held) }
    state.recordings.put(name, recording)
    _ = intake.add_pulses(edit state, edit tx, name, held.range, given.pulses, chosen.interference)
    http.json_of(200, Receipt { expires_at })
  })
}

data Sent is Json { pulses: Pulses }
data Saved is Json { saved: Int }

// This needs no claim, so a machine that has lost its own can still send what it found.
fn send_pulses(machine: Machine, request: Request, name: Str, sent: Sent) -> Response {
  claim reserve.write_with_reserve never called

  reserve.write_pulses(machine, request, name, sent.pulses, (state, tx) => {
    rule = policy.current().interference
    saved = intake.add_sent_pulses(edit state, edit tx, name, sent.pulses, rule)
    http.json_of(200, Saved { saved })
  })
}

fn give_back(caller: SignedIn<Text>, request: Request, name: Str, id: Str) -> Response {
  database.write(request, caller, (state, tx) => {
    (found, held) = queue.find_claim(state, name, id)
    access.require_holder_or_astronomer(tx, held.holder)

    var recording = found
    recording.give_back(held)
    state.recordings.put(name, recording)
    http.empty(204)
  })
}
