// The routes by which machines take searches and hand in what they find.
import error
import json { Json }
import system
import server/http { Created, Reply, Request, Response, SignedIn }
import server/saved_state { Tx }
import server/verbs { Verbs }
import ./access { Machine }
import ./candidate { Pulse, max_dismissed }
import ./coverage { Claim, Range, Trial }
import ./grace
import ./lapses
import ./policy
import ./queue
import ./reserve { Renewals }
import ./state { database }
import ./vetting

pub fn add_routes(edit router: http.Router<Text>) {
  router.write("POST /claims", hand_out)

  // New pulses can have any number of judged neighbors, so only the service's own memory limits
  // them.
  router.with(http.Options { max_body: 1 << 20, cpu: 10s, memory: system.no_limit }, group => {
    group.write("POST /recordings/:name/claims/:id/report", report)
    group.write("POST /recordings/:name/pulses", take_pulses)
  })

  router.write("DELETE /recordings/:name/claims/:id", give_back)
  router.background(grace.keep_watch)
  router.background(lapses.keep_lapsing)
}

type TrialCount = Trial where it > 0

data JobWanted is Json { max_trials: TrialCount }
data JobView is Json { id: Text, recording: Text, trials: Range, expires_at: Moment }

fn hand_out(machine: Machine, request: Request, wanted: JobWanted) -> Response {
  database.write(request, machine.caller, (state, tx) => {
    id = tx.new_id()
    expires_at = tx.now + policy.current().claim_time
    holder = Claim { id, machine: tx.user_id, expires_at }
    job = queue.claim_next(edit state, holder, wanted.max_trials) else return http.empty(204)
    Created(JobView { id, recording: job.recording, trials: job.trials, expires_at }).respond()
  })
}

type Pulses = List<Pulse> where it.size <= 5000, "can have at most 5,000 in one report"

data Report is Json { pulses: Pulses, is_finished: Bool }

fn Report.is_renewal(self) -> Bool { @pulses.is_empty() and not @is_finished }

// `expires_at` is left out once the claim has ended.
data Receipt is Json { expires_at: Moment? }

// Only its holder's report can keep a claim. Any other is refused, unless it's a repeat.
fn report(
  machine: Machine,
  request: Request,
  name: Str,
  id: Str,
  body: http.Later<Report>,
) -> Response {
  holder = queue.own_claim(database.state(), name, id, machine.caller.id)
    else return save_report(machine, request, name, id, body.read())

  grace.hear_report(holder, () => save_report(machine, request, name, id, body.read()))
}

// A report that doesn't finish its claim renews it.
fn save_report(machine: Machine, request: Request, name: Str, id: Str, sent: Report) -> Response {
  no_room = if sent.pulses.is_empty() { none } else { check_room(name) }

  // Pulses can wait while the service is full, and thousands of them would use up the reserve.
  pieces = database.state().recordings.read(name, each => each.coverage.pieces.size) else 0
  has_allowance = sent.is_renewal() and Renewals.spend(pieces)
  response = database.write(request, machine.caller, (state, tx) => {
    claim if not sent.pulses.is_empty() { Tx.allow_when_full never called }

    (found, held) = queue.find_claim(state, name, id)
    access.require_holder(tx, held.holder)
    if sent.is_renewal() and has_allowance { tx.allow_when_full() }

    var recording = found
    chosen = policy.current()
    expires_at = if sent.is_finished { none } else { some(tx.now + chosen.claim_time) }
    if expires_at is some(later) { recording.renew(held, later) } else { recording.finish(held) }
    state.recordings.put(name, recording)
    _ = vetting.add_pulses(edit state, edit tx, name, held.range, sent.pulses, chosen.interference)
    if no_room is some(refusal) { fail refusal }  // Only now, so that any other answer comes first.
    http.json_of(200, Receipt { expires_at })
  })

  if not has_allowance and not response.is_repeat { Renewals.restore() }
  response
}

data Found is Json { pulses: Pulses }
data Taken is Json { saved: Int }

// This needs no claim, so a machine that has lost its own can still hand in what it found.
fn take_pulses(machine: Machine, request: Request, name: Str, sent: Found) -> Response {
  no_room = if sent.pulses.is_empty() { none } else { check_room(name) }
  database.write(request, machine.caller, (state, tx) => {
    claim Tx.allow_when_full never called

    rule = policy.current().interference
    saved = vetting.add_unclaimed_pulses(edit state, edit tx, name, sent.pulses, rule)
    if no_room is some(refusal) { fail refusal }
    http.json_of(200, Taken { saved })
  })
}

// Returns why the service has no room for pulses, if saving them could make it forget older ones.
fn check_room(name: Str) -> error.Error? {
  state = database.state()
  may_forget = state.dismissed_pulses(name) > max_dismissed or state.has_leftovers(name)
  if may_forget { reserve.check_room(name) } else { none }
}

fn give_back(caller: SignedIn<Text>, request: Request, name: Str, id: Str) -> Response {
  database.write(request, caller, (state, tx) => {
    (found, held) = queue.find_claim(state, name, id)
    access.require_holder_or_astronomer(tx, held.holder)

    var recording = found
    recording.give_back(held)
    state.recordings.put(name, recording)
    http.empty(204)
  })
}
