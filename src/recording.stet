// One recording on the telescope's disk.
import ./coverage { Claim, Coverage, Held, Range, Trial }

// The recorder is likely to use this as a file's name, so it can't be a path or look like a flag.
pub type Name = Text
  where is_name(it),
    "must be 1 to 100 letters, digits, dots, dashes or underscores, and begin with a letter or a digit"

fn is_name(text: Str) -> Bool {
  first = text.bytes.first() else return false
  text.size <= 100
    and (first.is_letter() or first.is_digit())
    and text.bytes.all(byte => byte.is_letter() or byte.is_digit() or byte is '.' | '-' | '_')
}

// JSON readers round numbers that are much larger than this petabyte.
pub const max_bytes = 1_000_000_000_000_000

pub type ByteCount = Int where 1 <= it <= max_bytes

// Each change saves a recording's whole row, so this keeps the row small.
pub const max_claims = 256

const failures_per_setback = 3

// Release is final, since the recorder may begin to erase the files at once.
pub data Deletion { released_at: Moment, erased_at: Moment? = none }

pub data Recording {
  bytes: ByteCount,
  added_at: Moment,
  coverage: Coverage,
  failed_claims: Size = 0,     // given back or lapsed since the last one that was finished
  resume_at: Trial = 0,        // where the latest such claim ended, even if one was finished since
  is_protected: Bool = false,  // by a candidate; see `State.refresh_protection`
  deletion: Deletion? = none,
}

// Only a released recording has abandoned trials, and it has none pending and nothing to protect.
pub spec fn Recording.is_valid(self) -> Bool {
  if @deletion is none {
    every trial: Int { @coverage.progress(trial) != :abandoned }
  } else {
    not @is_protected and every trial: Int {
      @coverage.progress(trial) is none | some(:searched | :abandoned)
    }
  }
}

pub fn Recording.is_erased(self) -> Bool { @deletion?.erased_at is not none }

// Where a recording stands in the race with the disk. If several apply, it's the first of them.
pub type Standing = erased | released | claimed | protected | partly_searched | fully_searched

pub fn Recording.standing(self) -> Standing {
  // These are the two standings from which a recording is released.
  claim (result is :fully_searched | :partly_searched) == @may_go()
  claim if result is :fully_searched {
    @coverage.pieces.all(piece => piece.progress is not :waiting)
  }

  claim if result is :partly_searched { @coverage.pieces.any(piece => piece.progress is :waiting) }

  if @is_erased() { return :erased }
  if @deletion is not none { return :released }
  if @coverage.claim_count() > 0 { return :claimed }
  if @is_protected { return :protected }
  if @coverage.waiting_trials() > 0 { :partly_searched } else { :fully_searched }
}

// A recording's place in the queue. The lowest goes first.
//
// A trial takes time in proportion to the recording's size, so the recording with the fewest trials
// left frees the most space for the work. Among equals, a smaller one is finished sooner. But one
// whose claims keep failing is set back, or a damaged file would keep every machine busy. So is a
// protected one, since finishing it frees nothing.
pub data Priority {
  setbacks: Int,
  is_protected: Bool,
  waiting_trials: Int,
  bytes: Int,
  added_at: Moment,
}

pub Priority is Ordered

// Returns none if the recording has no work to give out.
pub fn Recording.priority(self) -> Priority? {
  waiting_trials = @coverage.waiting_trials()
  if waiting_trials == 0 or @coverage.claim_count() >= max_claims { return none }
  setbacks = @failed_claims / failures_per_setback
  Priority {
    setbacks,
    is_protected: @is_protected,
    waiting_trials,
    bytes: @bytes,
    added_at: @added_at,
  }
}

// Claims go on from the last one that failed, or a bad range would be all that a machine ever got.
pub fn Recording.claim_next(edit self, take holder: Claim, limit: Int) -> Range? {
  require limit > 0
  claim if result is some(given) { (old @coverage).is_next(given.from, old @resume_at) }

  @coverage.claim_next(holder, limit, @resume_at)
}

pub fn Recording.renew(edit self, held: Held, expires_at: Moment) {
  proved require @coverage.holds(held)

  @coverage.renew(held, expires_at)
}

pub fn Recording.finish(edit self, held: Held) {
  proved require @coverage.holds(held)

  @coverage.end_claim(held, was_searched: true)
  @failed_claims = 0
}

pub fn Recording.give_back(edit self, held: Held) {
  proved require @coverage.holds(held)
  claim @resume_at == held.range.to

  @coverage.end_claim(held, was_searched: false)
  @failed_claims += 1
  @resume_at = held.range.to
}

pub fn Recording.next_expiry(self) -> Moment? {
  @coverage.claims().map(held => held.holder.expires_at).min()
}

// Ends the claims with these ids, unless they have been renewed past `now`.
pub fn Recording.lapse_claims(edit self, ids: Set<Text>, now: Moment) {
  claim every trial: Int { is_unchanged_or_lapsed(old @coverage, @coverage, trial, now) }

  // Ending one claim can move the others, so each is looked up afresh. They go lowest first, so
  // new claims resume after the highest.
  while @coverage.claims()
        .first_where(held => held.holder.expires_at <= now and ids.has(held.holder.id))
      is some(held) {
    @give_back(held)
  }
}

spec fn is_unchanged_or_lapsed(before: Coverage, after: Coverage, trial: Int, now: Moment) -> Bool {
  after.progress(trial) == before.progress(trial)
    or (before.progress(trial) is some(:claimed(holder))
      and holder.expires_at <= now
      and after.progress(trial) == :waiting)
}

pub fn Recording.release(edit self, now: Moment) {
  require @standing() is :fully_searched | :partly_searched
  proved require @may_go()
  claim @is_release_of(old self)

  @coverage.abandon_rest()
  @deletion = Deletion { released_at: now }
}

pub spec fn Recording.may_go(self) -> Bool {
  @deletion is none and not @is_protected and not @coverage.has_claim()
}

// This is `earlier` once it has been released: just its waiting trials have been given up.
pub spec fn Recording.is_release_of(self, earlier: Recording) -> Bool {
  earlier.may_go()
    and @deletion is not none
    and not @is_protected
    and @coverage.requested == earlier.coverage.requested
    and every trial: Int {
      if earlier.coverage.progress(trial) == :waiting {
        @coverage.progress(trial) == :abandoned
      } else {
        @coverage.progress(trial) == earlier.coverage.progress(trial)
      }
    }
}
