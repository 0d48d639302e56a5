// The stored data, and the rules that every change to it has to pass.
import server/saved_state
import server/store
import ./recording { Priority, Recording }

pub type State {
  pub recordings: store.Table<Text, Recording, store.InMemory, RecordingIndexes> = store.Table(),
}

pub State is store.Tables

pub const database = saved_state.Database<State>.new()

pub data RecordingIndexes { queue: store.Index<Priority>, next_expiry: store.Due }

pub RecordingIndexes is store.Indexes<Text, Recording> {
  fn add_keys(edit self, _name: Text, recording: Recording) {
    if recording.priority() is some(priority) { @queue.add(priority) }
    @next_expiry.add(recording.next_expiry())
  }
}

pub State is saved_state.Stored {
  fn rules(before: State, after: State, edit tx: saved_state.Tx) {
    State { recordings } = after  // A new table won't compile until it's listed here.

    none_forgotten = recordings.all_changes(before.recordings, (_, _, new) => new is not none)
    kept_recordings = tx.keeps_rule("a recording is never forgotten", none_forgotten)
    proved require kept_recordings
  }
}
