// What has become of each trial that was requested for one recording. A trial is one numbered
// search setting, such as a step of a dispersion measure plan.
import json { Json }
import server/store

pub type Trial = Int where 0 <= it <= 1_000_000_000

// The trials from `from` up to, but not including, `to`.
pub data Range is Json { from: Trial, to: Trial } where from < to

pub fn Range.has(self, trial: Int) -> Bool { @from <= trial < @to }

pub fn Range.size(self) -> Int { @to - @from }

fn Range.overlaps(self, other: Range) -> Bool { @from < other.to and other.from < @to }

// A machine's hold on one piece of the search.
pub data Claim { id: Text, machine: Text, expires_at: Moment }

// The same claim, lasting until at least `earliest`.
pub fn Claim.extended(self, earliest: Moment) -> Claim {
  Claim { ..self, expires_at: max(@expires_at, earliest) }
}

pub type Progress = waiting | claimed(Claim) | searched | abandoned

// What astronomers are told. A trial is pending whether or not a machine is working on it.
pub type Outcome = searched | pending | abandoned

table outcome(progress: Progress) -> Outcome {
  :waiting or :claimed(_) => :pending
  :searched               => :searched
  :abandoned              => :abandoned
}

pub data Piece { range: Range, progress: Progress }

pub type Coverage { pub readonly requested: Range, pub readonly pieces: List<Piece> }
  claim tiles(@pieces, @requested.from, @requested.to)

pub Coverage is store.Row
pub Coverage is Equal

// The pieces run from one end of the range to the other, and each begins where the last one ended.
spec fn tiles(pieces: [Piece], from: Int, to: Int) -> Bool {
  pieces.size > 0
    and pieces[0].range.from == from
    and pieces[pieces.size - 1].range.to == to
    and every i in 1..pieces.size { pieces[i - 1].range.to == pieces[i].range.from }
}

// How many of the pieces give this trial this outcome.
pub spec fn times_marked(pieces: [Piece], wanted: Outcome, trial: Int) -> Int {
  pieces.count(piece => outcome(piece.progress) == wanted and piece.range.has(trial))
}

pub spec fn times_listed(ranges: [Range], trial: Int) -> Int {
  ranges.count(range => range.has(trial))
}

// What has become of one trial, or none if it wasn't requested. Unlike an outcome, this tells a
// waiting trial from a claimed one, and one machine's claim from another's.
pub spec fn Coverage.progress(self, trial: Int) -> Progress? {
  opaque

  claim (result is not none) == @requested.has(trial)
  claim every piece in @pieces {
    if piece.range.has(trial) { result == piece.progress }
  }

  claim if result is some(progress) { is_marked(@pieces, progress, trial) }

  proof in_order(@pieces, @requested.from, @requested.to)

  @pieces.first_where(piece => piece.range.has(trial))?.progress
}

pub spec fn is_marked(pieces: [Piece], progress: Progress, trial: Int) -> Bool {
  any piece in pieces { piece.progress == progress and piece.range.has(trial) }
}

pub fn Coverage.new(requested: Range) -> Coverage {
  claim result.requested == requested
  claim result.pieces == [Piece { range: requested, progress: :waiting }]

  Coverage { requested, pieces: [Piece { range: requested, progress: :waiting }] }
}

pub spec fn Coverage.has_waiting(self) -> Bool {
  any trial: Int { @progress(trial) == :waiting }
}

pub spec fn Coverage.has_claim(self) -> Bool {
  claim result == @pieces.any(piece => piece.progress is :claimed(_))

  prove every piece in @pieces { @progress(piece.range.from) == piece.progress }

  any trial: Int { @progress(trial) is some(:claimed(_)) }
}

pub fn Coverage.waiting_trials(self) -> Int {
  claim (result > 0) == @has_waiting()

  prove every piece in @pieces { @progress(piece.range.from) == piece.progress }
  @pieces.sum(piece => if piece.progress is :waiting { piece.range.size() } else { 0 })
}

pub fn Coverage.claim_count(self) -> Int { @pieces.count(piece => piece.progress is :claimed(_)) }

// Whether `first` is the lowest waiting trial at or above `resume_at`, or else the lowest of all.
pub spec fn Coverage.is_next(self, first: Int, resume_at: Int) -> Bool {
  @progress(first) == :waiting and every trial: Int {
    if @progress(trial) == :waiting {
      if trial >= resume_at {
        resume_at <= first <= trial
      } else {
        first >= resume_at or first <= trial
      }
    }
  }
}

// Gives `holder` up to `limit` waiting trials in a row, beginning at the lowest from `resume_at`
// on, or else at the lowest of all. Returns none if no trial is waiting.
pub fn Coverage.claim_next(edit self, take holder: Claim, limit: Int, resume_at: Trial) -> Range? {
  require limit > 0
  claim @requested == old @requested
  claim (result is none) == (old @pieces).all(piece => piece.progress is not :waiting)
  claim every wanted: Outcome {
    every trial: Int {
      times_marked(@pieces, wanted, trial) == times_marked(old @pieces, wanted, trial)
    }
  }

  // A machine is never given a trial that is searched, abandoned or another machine's.
  claim if result is some(given) {
    given.size() <= limit
      and @pieces.has(Piece { range: given, progress: :claimed(holder) })
      and any piece in old @pieces {
        piece.progress is :waiting and piece.range.from <= given.from and given.to <= piece.range.to
      }
  }

  claim every trial: Int {
    if result is some(given) and given.has(trial) {
      (old self).progress(trial) == :waiting and @progress(trial) == :claimed(holder)
    } else {
      @progress(trial) == (old self).progress(trial)
    }
  }

  claim if result is some(given) { (old self).is_next(given.from, resume_at) }

  ahead = @pieces.find_where(piece => piece.progress is :waiting and resume_at < piece.range.to)
  at = try (ahead else @pieces.find_where(piece => piece.progress is :waiting))
  free = @pieces[at].range
  from = if free.has(resume_at) { resume_at } else { free.from }
  given = Range { from, to: from + min(limit, free.to - from) }
  @pieces[at] = Piece { range: given, progress: :claimed(holder) }
  if given.to < free.to {
    @pieces.insert(at + 1, Piece {
      range: Range { from: given.to, to: free.to },
      progress: :waiting,
    })
  }

  if free.from < given.from {
    @pieces.insert(at, Piece {
      range: Range { from: free.from, to: given.from },
      progress: :waiting,
    })
  }

  given
}

// A claim, with its trials and its position among the pieces.
pub data Held { at: Size, range: Range, holder: Claim }

pub fn Coverage.claims(self) -> List<Held> {
  claim every held in result { @holds(held) }

  var found = List<Held>()
  for at, piece in @pieces {
    if piece.progress is :claimed(holder) { found.push(Held { at, range: piece.range, holder }) }
  }

  found
}

pub fn Coverage.find_claim(self, id: Str) -> Held? {
  claim if result is some(held) { @holds(held) and held.holder.id == id }
  claim if result is some(held) { @progress(held.range.from) == :claimed(held.holder) }

  at = try @pieces.find_where(piece => piece.progress is :claimed(holder) and holder.id == id)
  :claimed(holder) = @pieces[at].progress else panic("the piece was found by its claim")
  Held { at, range: @pieces[at].range, holder }
}

pub fn Coverage.holds(self, held: Held) -> Bool {
  @pieces.get(held.at) == some(Piece { range: held.range, progress: :claimed(held.holder) })
}

pub fn Coverage.renew(edit self, held: Held, expires_at: Moment) {
  require @holds(held)
  proved require @holds(held)
  claim @requested == old @requested
  claim every trial: Int {
    if held.range.has(trial) {
      (old self).progress(trial) == :claimed(held.holder)
        and @progress(trial) == :claimed(Claim { ..held.holder, expires_at })
    } else {
      @progress(trial) == (old self).progress(trial)
    }
  }

  @pieces[held.at].progress = :claimed(Claim { ..held.holder, expires_at })
}

// Makes every claim last until at least `earliest`.
pub fn Coverage.extend_claims(edit self, earliest: Moment) {
  claim @is_extension_of(old self, earliest)

  @pieces = @pieces.map(piece => {
    :claimed(holder) = piece.progress else return piece
    Piece { ..piece, progress: :claimed(holder.extended(earliest)) }
  })
}

pub spec fn Coverage.is_extension_of(self, earlier: Coverage, earliest: Moment) -> Bool {
  @requested == earlier.requested and every trial: Int {
    if earlier.progress(trial) is some(:claimed(holder)) {
      @progress(trial) == :claimed(holder.extended(earliest))
    } else {
      @progress(trial) == earlier.progress(trial)
    }
  }
}

// Ends a claim. Its trials become searched, or else they wait for another machine.
pub fn Coverage.end_claim(edit self, held: Held, was_searched: Bool) {
  require @holds(held)
  proved require @holds(held)
  claim @requested == old @requested
  claim every trial: Int {
    times_marked(@pieces, :searched, trial)
      == times_marked(old @pieces, :searched, trial)
        + if was_searched and held.range.has(trial) { 1 } else { 0 }
  }

  claim every trial: Int {
    times_marked(@pieces, :abandoned, trial) == times_marked(old @pieces, :abandoned, trial)
  }

  claim every trial: Int {
    if held.range.has(trial) {
      (old self).progress(trial) == :claimed(held.holder)
        and @progress(trial) == if was_searched { Progress.searched } else { :waiting }
    } else {
      @progress(trial) == (old self).progress(trial)
    }
  }

  @pieces[held.at].progress = if was_searched { :searched } else { :waiting }
  join_to_next(edit @pieces, held.at)
  if held.at > 0 { join_to_next(edit @pieces, held.at - 1) }
}

// Gives up every trial that's still pending.
pub fn Coverage.abandon_rest(edit self) {
  proved require every piece in @pieces { piece.progress is not :claimed(_) }
  claim @requested == old @requested
  claim every piece in @pieces { piece.progress is :searched | :abandoned }
  claim every trial: Int {
    times_marked(@pieces, :searched, trial) == times_marked(old @pieces, :searched, trial)
      and times_marked(@pieces, :abandoned, trial)
        == times_marked(old @pieces, :abandoned, trial) + times_marked(old @pieces, :pending, trial)
  }

  claim every trial: Int {
    if (old self).progress(trial) == :waiting {
      @progress(trial) == :abandoned
    } else {
      @progress(trial) == (old self).progress(trial)
    }
  }

  @pieces = @pieces.map(piece => {
    if piece.progress is :waiting { Piece { ..piece, progress: :abandoned } } else { piece }
  })
}

// Joining neighbors keeps the list short, and lets one claim span trials that several gave back.
fn join_to_next(edit pieces: List<Piece>, at: Size) {
  if at + 1 >= pieces.size or pieces[at].progress != pieces[at + 1].progress { return }
  next = pieces.remove(at + 1)
  pieces[at].range = Range { from: pieces[at].range.from, to: next.range.to }
}

// Returns whether `may_move` allows each trial to go from its progress here to that in `later`.
pub fn Coverage.all_moves(
  self,
  later: Coverage,
  may_move: pure fn(Progress, Progress) -> Bool,
) -> Bool {
  claim result == every trial: Int {
    if @progress(trial) is some(was) and later.progress(trial) is some(now) { may_move(was, now) }
  }

  prove every was in @pieces {
    every now in later.pieces {
      if was.range.overlaps(now.range) {
        @progress(max(was.range.from, now.range.from)) == was.progress
          and later.progress(max(was.range.from, now.range.from)) == now.progress
      }
    }
  }

  @pieces.all(was => later.overlapping(was.range).all(now => may_move(was.progress, now.progress)))
}

// Each claim that fails can leave a piece behind, so there may be too many to look at them all.
fn Coverage.overlapping(self, range: Range) -> [Piece] {
  claim every piece in result { @pieces.has(piece) and range.overlaps(piece.range) }
  claim every piece in @pieces {
    if range.overlaps(piece.range) { result.has(piece) }
  }

  proof in_order(@pieces, @requested.from, @requested.to)
  from = @pieces.partition_point(piece => piece.range.to <= range.from)
  to = @pieces.partition_point(piece => piece.range.from < range.to)
  @pieces[from..to]
}

// Returns the trials that have this outcome, in order, and in as few ranges as possible.
pub fn Coverage.ranges(self, wanted: Outcome) -> List<Range> {
  claim every trial: Int {
    times_listed(result, trial) == times_marked(@pieces, wanted, trial)
  }

  var ranges = List<Range>()
  for piece in @pieces {
    if outcome(piece.progress) != wanted { continue }
    if ranges.last() is some(last) and last.to == piece.range.from {
      ranges[ranges.size - 1] = Range { from: last.from, to: piece.range.to }
    } else {
      ranges.push(piece.range)
    }
  }

  ranges
}

pub data Summary is Json {
  requested: Range,
  searched: List<Range>,
  pending: List<Range>,
  abandoned: List<Range>,
}

pub fn Coverage.summary(self) -> Summary {
  claim result.requested == @requested

  // Every requested trial is in exactly one range of the three lists, and no other trial is in any.
  claim every trial: Int {
    times_listed(result.searched, trial)
        + times_listed(result.pending, trial)
        + times_listed(result.abandoned, trial)
      == if @requested.has(trial) { 1 } else { 0 }
  }

  // Each is in the list for what has become of it.
  claim every trial: Int {
    (times_listed(result.searched, trial) > 0) == (@progress(trial) == :searched)
      and (times_listed(result.abandoned, trial) > 0) == (@progress(trial) == :abandoned)
  }

  proof marked_once(@pieces, @requested.from, @requested.to)
  Summary {
    requested: @requested,
    searched: @ranges(:searched),
    pending: @ranges(:pending),
    abandoned: @ranges(:abandoned),
  }
}

proof fn marked_once(pieces: [Piece], from: Int, to: Int) {
  require tiles(pieces, from, to)
  claim from < to
  claim every trial: Int {
    times_marked(pieces, :searched, trial)
        + times_marked(pieces, :pending, trial)
        + times_marked(pieces, :abandoned, trial)
      == if from <= trial < to { 1 } else { 0 }
  }

  last = pieces.size - 1
  if last > 0 { marked_once(pieces[..last], from, pieces[last].range.from) }
}

proof fn in_order(pieces: [Piece], from: Int, to: Int) {
  require tiles(pieces, from, to)
  claim every piece in pieces { from <= piece.range.from and piece.range.to <= to }
  claim every i in 0..pieces.size {
    every j in i + 1..pieces.size { pieces[i].range.to <= pieces[j].range.from }
  }

  claim every trial in from..to {
    any piece in pieces { piece.range.has(trial) }
  }

  last = pieces.size - 1
  if last > 0 { in_order(pieces[..last], from, pieces[last].range.from) }
}
