// When its disk is full, the store has a reserve of about a megabyte. It has to last for the small
// changes that free the telescope's disk, or keep a recording on it.
import error
import server/rules { no_caller }
import ./state { database }

// The store lends its reserve unasked to a change that removes more rows than it adds, as one that
// forgets pulses can. So this tries one that removes none, and returns any refusal.
pub fn check_room(name: Str) -> error.Error? {
  database.change(no_caller(), (state, _) => {
    _ = state.recordings.update(name, _ => {})
  }) catch refusal {
    return refusal
  }

  none
}

// Renewals may use about a fifth of the reserve. Past that they get 507, which keeps a claim just
// as well, and the rest is left for lapses, releases and erasures.
const renewal_bytes = 200_000

// A renewal saves its recording's whole row, and perhaps an idempotency key.
const bytes_per_row = 400
const bytes_per_piece = 90

pub locked port Renewals = Allowance

// The store doesn't say when it has used the reserve, so this counts every renewal that could have.
pub port type Allowance { bytes_left: Int = renewal_bytes }

pub fn Allowance.new() -> Allowance { Allowance {} }

// Returns whether a renewal may use the reserve, given how many pieces its recording's search has.
pub fn Allowance.spend(edit self, pieces: Size) -> Bool {
  bytes = bytes_per_row + pieces * bytes_per_piece
  if bytes > @bytes_left { return false }
  @bytes_left -= bytes
  true
}

// Call this when a change has been saved without the reserve, which shows that it's whole.
pub fn Allowance.restore(edit self) { @bytes_left = renewal_bytes }
