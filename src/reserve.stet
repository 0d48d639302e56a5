// When its disk is full, the store has a reserve of about a megabyte. It has to last for the small
// changes that free the telescope's disk, or keep a recording on it.
import error
import server/rules { no_caller }
import ./state { database }

// The store lends its reserve unasked to a change that removes more rows than it adds, as one that
// forgets pulses can. So this tries one that removes none, and returns any refusal.
pub fn check_room(name: Str) -> error.Error? {
  database.change(no_caller(), (state, _) => {
    _ = state.recordings.update(name, _ => {})
  }) catch refusal {
    return refusal
  }

  none
}
