// The verdicts that astronomers give on candidates and on events.
import error
import server/saved_state { Tx }
import ./access
import ./candidate { Candidate, Status }
import ./events { Event }
import ./neighbors { Reach }
import ./promises
import ./state { State }

pub fn judge(
  edit state: State,
  tx: Tx,
  id: Str,
  status: Status,
  ends_follow_up: Bool,
) -> Candidate {
  // A second look ends only when an astronomer says that they mean to end it.
  claim every each: Text {
    if (old state).candidates.row(each)?.status == :follow_up {
      state.candidates.row(each)?.status == :follow_up
        or (each == id and ends_follow_up and access.is_by_astronomer(tx))
    }
  }

  access.require_astronomer(tx)
  found = error.found(state.candidates.get(id))
  check_verdict(state, found, status, ends_follow_up)
  judged = Candidate { ..found, status, judged_by: tx.user_id }
  state.candidates.put(id, judged)
  state.refresh_protection(judged.recording)
  judged
}

// Gives a verdict to all of an event's candidates, and returns the event that then holds them.
pub fn judge_event(
  edit state: State,
  tx: Tx,
  id: Str,
  status: Status,
  ends_follow_up: Bool,
  reach: Reach,
) -> Event {
  claim if fails { identical(state, old state) }

  // Exactly the candidates of the event with that id get the verdict.
  claim if succeeds {
    any events.find(_, _, _) returned event {
      event.id() == id and event.is_in(old state) and every each: Text {
        if event.has(each) {
          is_judged(old state, state, each, status, tx)
        } else {
          identical(state.candidates.row(each), (old state).candidates.row(each))
        }
      }
    }
  }

  // A second look ends only when an astronomer says that they mean to end it.
  claim every each: Text {
    if (old state).candidates.row(each)?.status == :follow_up {
      state.candidates.row(each)?.status == :follow_up
        or (ends_follow_up and access.is_by_astronomer(tx))
    }
  }

  claim if succeeds and promises.is_valid(old state) { promises.is_valid(state) }

  access.require_astronomer(tx)
  event = events.find(state, id, reach)

  // They all have the peak's recording and status, so what's allowed for it is allowed for each.
  check_verdict(state, event.peak_in(state), status, ends_follow_up)
  for at, member in event.members {
    invariant every each: Text {
      if any i in 0..at { event.members[i].id == each } {
        is_judged(old state, state, each, status, tx)
      } else {
        identical(state.candidates.row(each), (old state).candidates.row(each))
      }
    }

    _ = state.candidates.update(member.id, candidate => {
      candidate.status = status
      candidate.judged_by = tx.user_id
    })
  }

  // No other recording gains or loses a protector.
  prove every name: Text {
    if name != event.recording {
      promises.holds_candidate(state, name) == promises.holds_candidate(old state, name)
    }
  }

  // A verdict that doesn't protect can't give this one a protector.
  prove if not status.protects and promises.holds_candidate(state, event.recording) {
    promises.holds_candidate(old state, event.recording)
  }

  state.refresh_protection(event.recording)
  events.holding(state, event.peak().id, reach) else panic("a judged candidate is saved")
}

spec fn is_judged(before: State, after: State, id: Str, status: Status, tx: Tx) -> Bool {
  before.candidates.row(id) is some(was)
    and after.candidates.row(id) is some(now)
    and now.status == status
    and now.judged_by == tx.user_id
    and identical(now, Candidate { ..was, status, judged_by: now.judged_by })
}

// Fails if the candidate can't be given this status.
fn check_verdict(state: State, found: Candidate, status: Status, ends_follow_up: Bool) {
  if found.status is :follow_up and status is not :follow_up and not ends_follow_up {
    // A caller's name comes from the settings, so it's safe to send and to log.
    keeper = found.judged_by else panic("a verdict has its astronomer")
    reason = error.any_text("{keeper} kept it for a second look; to end that, send ends_follow_up")
    fail error.conflict(reason, "kept_for_follow_up")
  }

  if status.protects and state.is_released(found.recording) {
    fail error.conflict("its recording has been released for deletion", "released")
  }
}
