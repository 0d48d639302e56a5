// The routes about space on the telescope's disk.
import server/http { Request, SignedIn }
import server/verbs { Verbs }
import ./disk { Usage }
import ./policy
import ./state { database }

pub fn add_routes(edit router: http.Router<Text>) { router.read("GET /disk", show) }

fn show(_: SignedIn<Text>, request: Request) -> Usage {
  capacity = policy.current().disk_bytes
  database.read(request, state => disk.usage(state, capacity))
}
