// No machine can report while the service is paused, so that time doesn't count against a claim.

// Any longer gap between two readings of the clock is a pause. That's the wall clock, since the
// steady one stops while a machine is suspended.
const max_gap = 2s

data Pause { began: Moment, ended: Moment }

pub type Pauses { claim_time: Duration, last_reading: Moment, recent: List<Pause> = [] }

pub fn Pauses.new(claim_time: Duration, now: Moment) -> Pauses {
  Pauses { claim_time, last_reading: now }
}

pub fn Pauses.add_reading(edit self, now: Moment) {
  if now - @last_reading > max_gap { @recent.push(Pause { began: @last_reading, ended: now }) }
  @last_reading = now

  // A clock that was set forward by mistake, and then put right, mustn't hold claims until then.
  @recent.retain(pause => pause.began < now)
  for edit pause in @recent { pause.ended = min(pause.ended, now) }

  // Forget a pause once the claims that it extended have run out.
  while @recent.first() is some(oldest) and @postpone(oldest.began + 1ms) <= now {
    _ = @recent.remove(0)
  }
}

// Returns when a claim ends, if it would have ended at `due` but for the pauses.
//
// It gets its whole time again, since its machine's reports may have timed out. Once `due` is past,
// a further pause only stops its clock, or frequent pauses would keep a silent claim forever.
pub fn Pauses.postpone(self, due: Moment) -> Moment {
  var end = due
  for pause in @recent {
    if pause.began < due {
      end = max(due, pause.ended + @claim_time)
    } else if pause.began < end {
      end += pause.ended - pause.began
    }
  }

  end
}
