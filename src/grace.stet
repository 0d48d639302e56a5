// When a claim ends, and which time callers are shown.
//
// A claim's saved `expires_at` is a whole `claim_time` after it was given or last renewed. Three
// things give it longer, since in each its machine couldn't have had a renewal saved:
// - A start gives it until `Policy.earliest_lapse`.
// - A pause gives it what `Pauses.postpone` says.
// - A report that's refused for the service's own trouble keeps it, as `hear_report` says.
//
// `Ledger.real_end` counts all three, and `Downtime.shown_end` counts the first two. A claim that
// has run out is still good until lapses.stet has ended it.
//
// This time is held in memory, since it's needed just when the service can't save, and a start
// gives every claim its whole time anyway.
import error
import tasks
import server/http { Response }
import ./coverage { Claim }
import ./pauses { Pauses }
import ./policy { Policy }

// How often the service looks for claims that have run out.
pub const lapse_interval = 500ms

// When no machine could reach the service: before its start, and during its recent pauses.
pub type Downtime { earliest_lapse: Moment, pauses: Pauses }

// Returns when a claim ends, if it would have ended at `due` but for the downtime.
fn Downtime.postpone(self, due: Moment) -> Moment { @pauses.postpone(max(due, @earliest_lapse)) }

// Returns the `expires_at` to show, which is never after the claim's real end. It leaves out the
// Ledger's `kept_until`, so that a refused report changes nothing that a caller can read, and a
// saved one shows the time that its reply gave.
pub fn Downtime.shown_end(self, holder: Claim) -> Moment { @postpone(holder.expires_at) }

pub locked port Grace = Ledger

pub port type Ledger {
  claim_time: Duration,
  downtime: Downtime,
  kept_until: Map<Text, Moment> = Map(),  // by claim, from its holder's latest report
  unanswered: Map<Int, Arrival> = Map(),  // by the report's number
  last_number: Int = 0,
}

// A report that came too late isn't waited for, or a stream of bad ones could keep a claim forever.
data Arrival { claim_id: Text, is_in_time: Bool }

pub fn Ledger.new(chosen: Policy) -> Ledger {
  pauses = Pauses(chosen.claim_time, chosen.started_at)
  downtime = Downtime { earliest_lapse: chosen.earliest_lapse(), pauses }
  Ledger { claim_time: chosen.claim_time, downtime }
}

// Each operation reads the clock by this, so none can act on a time before its pause is known.
fn Ledger.now(edit self) -> Moment {
  now = Clock.now().round_down(1ms)
  @downtime.pauses.add_reading(now)
  now
}

// A read of the store can't call a port, so a route that shows claims takes this copy first.
pub fn Ledger.downtime_so_far(edit self) -> Downtime {
  _ = @now()
  @downtime
}

fn Ledger.real_end(self, holder: Claim) -> Moment {
  saved = holder.expires_at
  @downtime.postpone(max(saved, @kept_until.get(holder.id) else saved))
}

// Returns the ids of the claims that are past their real end, and have no report to wait for.
pub fn Ledger.run_out(edit self, holders: [Claim]) -> Set<Text> {
  now = @now()
  awaited = Set.of(@unanswered.values().filter(each => each.is_in_time).map(each => each.claim_id))
  over = holders.filter(holder => @real_end(holder) <= now and not awaited.has(holder.id))
  Set.of(over.map(holder => copy holder.id))
}

// Reads the clock often enough to notice a pause, even while lapses are waiting to be saved.
pub fn keep_watch() {
  while tasks.sleep(lapse_interval) is :woke { Grace.tidy() }
}

// Forgets what can no longer keep a claim.
internal fn Ledger.tidy(edit self) {
  now = @now()
  @kept_until.retain((_, end) => @downtime.pauses.postpone(end) > now)
}

// Runs `answer` for a report from a claim's holder. The report keeps its claim even if the service
// is slow to save it, or can't. It keeps nothing if it's at fault itself, or is only a repeat.
pub fn hear_report(holder: Claim, answer: fn() -> Response fails error.Error) -> Response {
  hearing = Hearing(holder)
  response = answer() catch refusal {
    if refusal.status is not 503 | 507 { hearing.keep_nothing() }
    fail refusal
  }

  if response.is_repeat { hearing.keep_nothing() }
  response
}

// A report that's being handled. Its claim lasts while this does, and a whole `claim_time` after.
// That's a cleanup because a service that's low on memory stops a request wherever it is, with 503.
unique type Hearing { number: Int } cleanup Grace.count_report(number)

// The Hearing comes before its entry, so a request that's stopped here can't leave an entry behind
// to keep the claim forever.
fn Hearing.new(holder: Claim) -> Hearing {
  hearing = Hearing { number: Grace.next_number() }
  Grace.add_report(hearing.number, holder)
  hearing
}

fn Hearing.keep_nothing(self) { Grace.drop_report(@number) }

internal fn Ledger.next_number(edit self) -> Int {
  @last_number += 1
  @last_number
}

internal fn Ledger.add_report(edit self, number: Int, holder: Claim) {
  now = @now()
  is_in_time = now <= @real_end(holder) + lapse_interval
  @unanswered[number] = Arrival { claim_id: holder.id, is_in_time }
}

internal fn Ledger.drop_report(edit self, number: Int) { _ = @unanswered.swap_remove(number) }

internal fn Ledger.count_report(edit self, number: Int) {
  arrival = @unanswered.swap_remove(number) else return
  now = @now()
  @kept_until[arrival.claim_id] = now + @claim_time
}
