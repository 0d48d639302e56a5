// The time that a claim has beyond its saved `expires_at`. It's kept in memory, since it's needed
// just when the service can't save, and a start gives every claim its whole time anyway.
import tasks
import ./coverage { Claim }
import ./pauses { Pauses }
import ./policy { Policy }

// How often the service looks for claims that have run out.
pub const lapse_interval = 500ms

pub locked port Grace = Ledger

pub port type Ledger {
  chosen: Policy,
  pauses: Pauses,
  kept_until: Map<Text, Moment> = Map(),  // by claim, from its holder's latest report
  unanswered: Map<tasks.Notify, Arrival> = Map(),
}

// A report that came too late isn't waited for, or a stream of bad ones could keep a claim forever.
data Arrival { claim_id: Text, is_in_time: Bool }

pub fn Ledger.new(chosen: Policy) -> Ledger {
  Ledger { chosen, pauses: Pauses(chosen.claim_time, chosen.started_at) }
}

// Each operation reads the clock by this, so none can act on a time before its pause is known.
fn Ledger.now(edit self) -> Moment {
  now = Clock.now().round_down(1ms)
  @pauses.add_reading(now)
  now
}

pub fn Ledger.recent_pauses(edit self) -> Pauses {
  _ = @now()
  @pauses
}

fn Ledger.end_of(self, holder: Claim) -> Moment {
  saved = holder.extended(@chosen.earliest_lapse()).expires_at
  @pauses.postpone(max(saved, @kept_until.get(holder.id) else saved))
}

// Returns the ids of the claims whose time has run out.
pub fn Ledger.run_out(edit self, holders: [Claim]) -> Set<Text> {
  now = @now()
  awaited = Set.of(@unanswered.values().filter(each => each.is_in_time).map(each => each.claim_id))
  over = holders.filter(holder => @end_of(holder) <= now and not awaited.has(holder.id))
  Set.of(over.map(holder => copy holder.id))
}

// Reads the clock often enough to notice a pause, even while lapses are waiting to be saved.
pub fn keep_watch() {
  while tasks.sleep(lapse_interval) is :woke { Grace.tidy() }
}

// Forgets what can no longer keep a claim.
internal fn Ledger.tidy(edit self) {
  now = @now()
  @kept_until.retain((_, end) => @pauses.postpone(end) > now)
}

internal fn Ledger.add_report(edit self, key: tasks.Notify, holder: Claim) {
  now = @now()
  is_in_time = now <= @end_of(holder) + lapse_interval
  @unanswered[key] = Arrival { claim_id: holder.id, is_in_time }
}

internal fn Ledger.drop_report(edit self, key: tasks.Notify) { _ = @unanswered.swap_remove(key) }

internal fn Ledger.count_report(edit self, key: tasks.Notify) {
  arrival = @unanswered.swap_remove(key) else return
  now = @now()
  @kept_until[arrival.claim_id] = now + @chosen.claim_time
}

// A report from a claim's holder. The claim lasts while this does, and a whole `claim_time` after.
// That's a cleanup because a service that's low on memory stops a request wherever it is, with 503.
pub unique type Hearing { key: tasks.Notify } cleanup Grace.count_report(key)

pub fn Hearing.new(holder: Claim) -> Hearing {
  hearing = Hearing { key: tasks.Notify.new() }
  Grace.add_report(hearing.key, holder)
  hearing
}

pub fn Hearing.keep_nothing(self) { Grace.drop_report(@key) }
