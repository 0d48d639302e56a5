// The routes that add and show recordings.
import error
import json { Json }
import server/http { Created, Reply, Request, Response, SignedIn }
import server/verbs { Verbs }
import ./access { Recorder }
import ./coverage { Coverage, Range }
import ./disk
import ./grace { Downtime, Grace }
import ./paging { Page }
import ./policy
import ./recording { ByteCount, Name, Recording, Standing }
import ./state { State, database }

pub fn add_routes(edit router: http.Router<Text>) {
  router.write("POST /recordings", add)
  router.read("GET /recordings", list)
  router.read("GET /recordings/:name", show)
}

data ClaimView { id: Text, machine: Text, trials: Range, expires_at: Moment }

data RecordingView is Json {
  name: Text,
  bytes: Int,
  added_at: Moment,
  standing: Standing,
  protecting_candidates: Int,
  trials: coverage.Summary,
  claims: List<ClaimView>,
}

fn view(state: State, name: Str, recording: Recording, downtime: Downtime) -> RecordingView {
  var shown = view_without_claims(state, name, recording)
  shown.claims = recording.coverage.claims().map(held => ClaimView {
    id: held.holder.id,
    machine: held.holder.machine,
    trials: held.range,
    expires_at: downtime.shown_end(held.holder),
  })

  shown
}

fn view_without_claims(state: State, name: Str, recording: Recording) -> RecordingView {
  RecordingView {
    name,
    bytes: recording.bytes,
    added_at: recording.added_at,
    standing: recording.standing(),
    protecting_candidates: state.protecting_candidates(name),
    trials: recording.coverage.summary(),
    claims: [],
  }
}

data NewRecording is Json { name: Name, bytes: ByteCount, trials: Range }

fn add(recorder: Recorder, request: Request, new: NewRecording) -> Response {
  capacity = policy.current().disk_bytes
  database.write(request, recorder.caller, (state, tx) => {
    if state.recordings.has(new.name) {
      fail error.conflict("another recording has that name", "name_taken")
    }

    free = disk.usage(state, capacity).free
    if new.bytes > free {
      fail error.conflict("the disk has {free} bytes free", "disk_full")
    }

    recording = Recording { bytes: new.bytes, added_at: tx.now, coverage: Coverage(new.trials) }
    state.recordings.insert(new.name, recording)
    Created(view_without_claims(state, new.name, recording)).respond()
  })
}

data Wanted is http.Query { standing: Standing?, from: Text = "", limit: paging.PageSize = 50 }

fn list(_: SignedIn<Text>, request: Request, wanted: Wanted) -> Page<RecordingView> {
  downtime = Grace.downtime_so_far()
  database.read(request, state => {
    if wanted.standing is some(standing) {
      rows = state.recordings.all_with_key(it => it.standing, standing.name)
      paging.reply(
        rows.page(wanted.from, wanted.limit, (name, row) => some(view(state, name, row, downtime)))
      )
    } else {
      rows = state.recordings.all()
      paging.reply(
        rows.page(wanted.from, wanted.limit, (name, row) => some(view(state, name, row, downtime)))
      )
    }
  })
}

fn show(_: SignedIn<Text>, request: Request, name: Str) -> RecordingView {
  downtime = Grace.downtime_so_far()
  database.read(
    request,
    state => view(state, name, error.found(state.recordings.get(name)), downtime),
  )
}
