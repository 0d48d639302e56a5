// Interference is most of what's reported, and would fill the memory if it were kept for good. So
// an erased recording's is forgotten, in changes of its own that can't hold up the erasure.
import tasks
import server/rules { no_caller }
import ./disk
import ./reserve
import ./state { State, database }

// A service whose memory is full stops any change that needs more than a little.
const pulses_per_change = 1000

// Forgets an erased recording's interference, or as much of it as the service has room to.
pub fn forget(name: Str) {
  tasks.isolated(() => {
    while database.state().has_leftovers(name) and reserve.probe_for_room(name) is none {
      database.change(no_caller(), (state, _) => {
        if state.has_leftovers(name) {
          disk.forget_interference(edit state, name, pulses_per_change)
        }
      })
    }
  }) catch why {
    Log.line("an erased recording's interference will be forgotten later: {why}")
  }
}

// Finishes what a full service or a crash cut short.
pub fn keep_forgetting() {
  while tasks.sleep(5s) is :woke {
    var last: Text? = none
    while next_with_interference(database.state(), last) is some(name) {
      if database.state().has_leftovers(name) { forget(name) }
      last = name
    }
  }
}

fn next_with_interference(state: State, last: Text?) -> Text? {
  state.candidates.all_by(it => it.dismissed).after(last).first()?.walk_key()
}
