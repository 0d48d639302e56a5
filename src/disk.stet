// How the telescope's disk is used.
import json { Json }
import ./recording { ByteCount, Standing }
import ./state { State }

// Every number is in bytes. `free` is negative if the capacity was lowered below what's in use.
pub data Usage is Json {
  capacity: Int,
  free: Int,
  claimed: Int,
  protected: Int,
  partly_searched: Int,
  fully_searched: Int,
}

pub fn usage(state: State, capacity: ByteCount) -> Usage {
  used = Standing.all.sum(standing => bytes_with(state, standing))
  Usage {
    capacity,
    free: capacity - used,
    claimed: bytes_with(state, :claimed),
    protected: bytes_with(state, :protected),
    partly_searched: bytes_with(state, :partly_searched),
    fully_searched: bytes_with(state, :fully_searched),
  }
}

fn bytes_with(state: State, standing: Standing) -> Int {
  state.recordings.sum_by(it => it.standing, standing.name)
}
