// The routes that say what each deletion lost, and record that its files are gone.
import error
import json { Json }
import tasks
import server/http { Request, Response, SignedIn }
import server/verbs { Verbs }
import ./access { Recorder }
import ./coverage { Range }
import ./disk
import ./forgetting
import ./paging { Page, Wanted }
import ./recording { Recording }
import ./state { database }

pub fn add_routes(edit router: http.Router<Text>) {
  router.read("GET /deletions", list)
  router.read("GET /deletions/:name", show)
  router.with(
    http.Options { cpu: 10s },
    group => group.write("PUT /deletions/:name/erased", confirm),
  )

  router.background(forgetting.keep_forgetting)
}

data DeletionView is Json {
  recording: Text,
  bytes: Int,
  released_at: Moment,
  erased_at: Moment?,
  requested: Range,
  searched: List<Range>,
  lost: List<Range>,
}

// Returns none unless the recording has been released.
fn view(name: Str, recording: Recording) -> DeletionView? {
  claim (result is none) == (recording.deletion is none)
  claim if result is some(shown) and recording.is_valid() {
    every trial: Int {
      is_lost =
        recording.coverage.requested.has(trial) and recording.coverage.progress(trial) != :searched
      coverage.times_listed(shown.lost, trial) == if is_lost { 1 } else { 0 }
    }
  }

  deletion = try recording.deletion
  trials = recording.coverage.summary()
  DeletionView {
    recording: name,
    bytes: recording.bytes,
    released_at: deletion.released_at,
    erased_at: deletion.erased_at,
    requested: trials.requested,
    searched: trials.searched,
    lost: trials.abandoned,
  }
}

fn list(_: SignedIn<Text>, request: Request, wanted: Wanted) -> Page<DeletionView> {
  database.read(request, state => {
    newest_first = state.recordings.all_by(it => it.released_at).reversed()
    paging.reply(newest_first.page(wanted.from, wanted.limit, view))
  })
}

fn show(_: SignedIn<Text>, request: Request, name: Str) -> DeletionView {
  database.read(request, state => error.found(view(name, error.found(state.recordings.get(name)))))
}

fn confirm(recorder: Recorder, request: Request, name: Str) -> Response {
  response = database.write(request, recorder.caller, (state, tx) => {
    tx.allow_when_full()
    disk.confirm_erased(edit state, name, tx.now)
    http.empty(204)
  })

  // The recorder is waiting for its space, so a busy service finishes this in the background.
  tasks.limit_waits(5s, () => forgetting.forget_leftovers(name))
  response
}
