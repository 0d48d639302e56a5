// When its disk is full, the store has a reserve of about a megabyte. It has to last for the small
// changes that free the telescope's disk, or keep a recording on it. So pulses never use it, since
// they can wait and thousands of them would use it up, and renewals get only a share.
import error
import server/http { Request, Response }
import server/rules { no_caller }
import server/saved_state { Edit, Tx }
import ./access { Machine }
import ./candidate { Pulse }
import ./forgetting
import ./state { State, database }

// Makes a route's change that saves these pulses to the recording. On a full disk it gets 507,
// unless `change` has a refusal of its own.
pub fn write_pulses(
  machine: Machine,
  request: Request,
  name: Str,
  pulses: [Pulse],
  change: Edit<State, Response>,
) -> Response {
  could_take_reserve = not pulses.is_empty() and forgetting.may_forget(database.state(), name)
  no_room = if could_take_reserve { probe_for_room(name) } else { none }
  database.write(request, machine.caller, (state, tx) => {
    claim Tx.allow_when_full never called

    response = change(edit state, edit tx)
    if no_room is some(refusal) { fail refusal }
    response
  })
}

// The store lends its reserve unasked to a change that removes more rows than it adds, as one that
// forgets pulses can. So this tries one that removes none, and returns any refusal.
pub fn probe_for_room(name: Str) -> error.Error? {
  database.change(no_caller(), (state, _) => {
    _ = state.recordings.update(name, _ => {})
  }) catch refusal {
    return refusal
  }

  none
}

// Makes a report's change. A renewal may use the reserve while the renewals' share lasts, and any
// other report is saved as pulses are.
pub fn write_report(
  machine: Machine,
  request: Request,
  name: Str,
  pulses: [Pulse],
  is_finished: Bool,
  change: Edit<State, Response>,
) -> Response {
  claim if not pulses.is_empty() { write_with_reserve never called }

  is_renewal = pulses.is_empty() and not is_finished
  if is_renewal and Renewals.spend(piece_count(database.state(), name)) {
    return write_with_reserve(machine, request, change)
  }

  response = write_pulses(machine, request, name, pulses, change)
  if not response.is_repeat { Renewals.restore() }  // It needed no reserve, so that's whole again.
  response
}

// This is the only way by which a route that takes pulses asks for the reserve.
internal fn write_with_reserve(
  machine: Machine,
  request: Request,
  change: Edit<State, Response>,
) -> Response {
  database.write(request, machine.caller, (state, tx) => {
    tx.allow_when_full()
    change(edit state, edit tx)
  })
}

// Renewals may use about a fifth of the reserve. Past that they get 507, which keeps a claim just
// as well, and the rest is left for lapses, releases and erasures.
const renewal_bytes = 200_000

// A renewal saves its recording's whole row, and perhaps an idempotency key.
const bytes_per_row = 400
const bytes_per_piece = 90

pub locked port Renewals = Allowance

// The store doesn't say when it has used the reserve, so this counts every renewal that could have.
pub port type Allowance { bytes_left: Int = renewal_bytes }

pub fn Allowance.new() -> Allowance { Allowance {} }

// Returns whether a renewal may use the reserve, given how many pieces its recording's search has.
internal fn Allowance.spend(edit self, pieces: Size) -> Bool {
  bytes = bytes_per_row + pieces * bytes_per_piece
  if bytes > @bytes_left { return false }
  @bytes_left -= bytes
  true
}

internal fn Allowance.restore(edit self) { @bytes_left = renewal_bytes }

fn piece_count(state: State, name: Str) -> Size {
  state.recordings.read(name, recording => recording.coverage.pieces.size) else 0
}
