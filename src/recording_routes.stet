// The routes that add and show recordings.
import error
import json { Json }
import server/http { Created, Reply, Request, Response }
import server/verbs { Verbs }
import ./access { Recorder }
import ./recording { ByteCount, Name, Recording }
import ./state { database }

pub fn add_routes(edit router: http.Router<Text>) { router.write("POST /recordings", add) }

data RecordingView is Json { name: Text, bytes: Int, added_at: Moment }

fn view(name: Str, recording: Recording) -> RecordingView {
  RecordingView { name, bytes: recording.bytes, added_at: recording.added_at }
}

data NewRecording is Json { name: Name, bytes: ByteCount }

fn add(recorder: Recorder, request: Request, new: NewRecording) -> Response {
  database.write(request, recorder.caller, (state, tx) => {
    if state.recordings.has(new.name) {
      fail error.conflict("another recording has that name", "name_taken")
    }

    recording = Recording { bytes: new.bytes, added_at: tx.now }
    state.recordings.insert(new.name, recording)
    Created(view(new.name, recording)).respond()
  })
}
