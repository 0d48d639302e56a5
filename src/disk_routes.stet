// The routes about space on the telescope's disk.
import error
import json { Json }
import server/http { Request, Response, SignedIn }
import server/verbs { Verbs }
import ./access { Recorder }
import ./disk { Usage }
import ./policy
import ./recording { ByteCount }
import ./state { database }

pub fn add_routes(edit router: http.Router<Text>) {
  router.read("GET /disk", show)
  router.with(http.Options { cpu: 10s }, group => group.write("POST /disk/room", make_room))
}

fn show(_: SignedIn<Text>, request: Request) -> Usage {
  capacity = policy.current().disk_bytes
  database.read(request, state => disk.usage(state, capacity))
}

data RoomWanted is Json { bytes: ByteCount }

// `erase` includes what earlier requests released, in case their replies were lost.
data Room is Json { erase: List<Text>, short_bytes: Int, disk: Usage }

fn make_room(recorder: Recorder, request: Request, wanted: RoomWanted) -> Response {
  capacity = policy.current().disk_bytes
  error.check(wanted.bytes <= capacity, "the disk holds only {capacity} bytes", "over_capacity")
  database.write(request, recorder.caller, (state, tx) => {
    tx.allow_when_full()  // The telescope needs room even when the service is short of it.
    disk.make_room(edit state, capacity, wanted.bytes, tx.now)
    usage = disk.usage(state, capacity)
    erase = disk.names_with(state, :released)
    http.json_of(200, Room { erase, short_bytes: usage.short_of(wanted.bytes), disk: usage })
  })
}
