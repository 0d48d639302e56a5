// The rules that every change has to pass, whichever route or job made it. Each compares the State
// before the change with the State after it, and `State.rules` applies them all.
import server/saved_state { Tx }
import ./access
import ./candidate { Candidate }
import ./coverage { Claim, Coverage, Progress }
import ./policy { Policy }
import ./recording { Recording }
import ./state { State }

pub fn keeps_requests(before: State, after: State) -> Bool {
  after.recordings.all_changes(before.recordings, (_, was, now) => {
    earlier = was else return true
    now?.coverage.requested == earlier.coverage.requested
  })
}

pub fn keeps_claims(before: State, after: State, tx: Tx, policy: Policy) -> Bool {
  all_trials(before, after, (was, now) => {
    :claimed(holder) = was else return true
    now == was
      or is_extension(was, now, policy)
      or tx.user_id == holder.machine
      or access.is_by_astronomer(tx)
      or (holder.expires_at <= tx.now and policy.started_at + policy.claim_time <= tx.now)
  })
}

pub fn grants_claims_in_full(before: State, after: State, tx: Tx, policy: Policy) -> Bool {
  all_trials(before, after, (was, now) => {
    :claimed(holder) = now else return true
    now == was
      or is_extension(was, now, policy)
      or (holder.machine == tx.user_id and holder.expires_at == tx.now + policy.claim_time)
  })
}

pub fn records_searches(before: State, after: State, tx: Tx) -> Bool {
  all_trials(before, after, (was, now) => match was {
    :searched => now is :searched
    :claimed(holder) => now is not :searched or tx.user_id == holder.machine
    :waiting | :abandoned => now is not :searched
  })
}

pub fn spares_claimed(before: State, after: State) -> Bool {
  after.recordings.all_changes(before.recordings, (_, was, now) => {
    not is_release(was, now) or not (is_claimed(was) or is_claimed(now))
  })
}

pub fn spares_candidates(before: State, after: State) -> Bool {
  none_released = after.recordings.all_changes(before.recordings, (name, was, now) => {
    if not is_release(was, now) { return true }
    before.protecting_candidates(name) == 0 and after.protecting_candidates(name) == 0
  })

  none_released and touched_by_candidates(before, after).all(name => {
    not after.is_released(name) or after.protecting_candidates(name) == 0
  })
}

pub fn releases_in_order(before: State, after: State) -> Bool {
  after.recordings.count_by(it => it.standing, "fully_searched") == 0
    or after.recordings.all_changes(before.recordings, (_, was, now) => {
      not (is_release(was, now) and has_lost_trials(now))
    })
}

pub fn records_losses(before: State, after: State) -> Bool {
  after.recordings.all_changes(before.recordings, (_, was, now) => has_exact_losses(was, now))
}

pub fn leaves_verdicts(before: State, after: State) -> Bool {
  after.candidates.all_changes(before.candidates, (_, was, now) => respects_verdicts(was, now))
}

pub fn tracks_protection(before: State, after: State) -> Bool {
  after.recordings.all_changes(before.recordings, (name, _, _) => knows_protection(after, name))
    and touched_by_candidates(before, after).all(name => knows_protection(after, name))
}

// Tests how each trial of each changed recording has moved. A new recording's count as having
// waited.
inline fn all_trials(
  before: State,
  after: State,
  may_move: pure fn(Progress, Progress) -> Bool,
) -> Bool {
  after.recordings.all_changes(before.recordings, (_, was, now) => {
    later = now else return true
    earlier = was else return later.coverage.pieces.all(piece => may_move(:waiting, piece.progress))
    earlier.coverage.all_moves(later.coverage, may_move)
  })
}

// Returns the recordings whose candidates have changed. One report can change thousands of those,
// and this lets a rule look at their recording just once.
fn touched_by_candidates(before: State, after: State) -> Set<Text> {
  var names = Set<Text>()
  _ = after.candidates.all_changes(before.candidates, (_, was, now) => {
    if was is some(earlier) { names.add(earlier.recording) }
    if now is some(later) { names.add(later.recording) }
    true
  })

  names
}

// The service itself may give a claim its whole time from the start, if it had less.
fn is_extension(was: Progress, now: Progress, policy: Policy) -> Bool {
  :claimed(holder) = was else return false
  expires_at = policy.started_at + policy.claim_time
  holder.expires_at < expires_at and now == :claimed(Claim { ..holder, expires_at })
}

fn is_release(was: Recording?, now: Recording?) -> Bool {
  was?.deletion is none and now?.deletion is not none
}

fn is_claimed(row: Recording?) -> Bool {
  row is some(recording) and recording.coverage.pieces.any(piece => piece.progress is :claimed(_))
}

fn has_lost_trials(row: Recording?) -> Bool {
  row is some(recording) and recording.coverage.pieces.any(piece => piece.progress is :abandoned)
}

fn has_exact_losses(was: Recording?, now: Recording?) -> Bool {
  later = now else return false
  earlier = was else return later.deletion is none and not has_lost_trials(later)
  if earlier.deletion is some(deletion) {
    return later.deletion?.released_at == deletion.released_at
      and later.coverage == earlier.coverage
  }

  if later.deletion is none { return not has_lost_trials(later) }
  later.coverage.ranges(:abandoned) == earlier.coverage.ranges(:pending)
    and later.coverage.ranges(:searched) == earlier.coverage.ranges(:searched)
}

// By itself, the service may only add a candidate, dismiss an unresolved one, or forget one that it
// dismissed.
fn respects_verdicts(was: Candidate?, now: Candidate?) -> Bool {
  match (was?.status, now?.status) {
    (none, some(:unresolved))
      | (none, some(:interference))
      | (some(:unresolved), some(:interference))
      | (some(:interference), none) => true
    (earlier, later) => earlier == later
  }
}

fn knows_protection(state: State, name: Str) -> Bool {
  state.recordings.read(name, recording => recording.is_protected)
    == some(state.protecting_candidates(name) > 0)
}
