// What has become of each trial that was requested for one recording. A trial is one numbered
// search setting, such as a step of a dispersion measure plan.
import json { Json }
import server/store

pub type Trial = Int where 0 <= it <= 1_000_000_000

// The trials from `from` up to, but not including, `to`.
pub data Range is Json { from: Trial, to: Trial } where from < to

pub fn Range.has(self, trial: Int) -> Bool { @from <= trial < @to }

pub fn Range.size(self) -> Int { @to - @from }

// A machine's hold on one piece of the search.
pub data Claim { id: Text, machine: Text, expires_at: Moment }

pub type Progress = waiting | claimed(Claim) | searched | abandoned

// What astronomers are told. A trial is pending whether or not a machine is working on it.
pub type Outcome = searched | pending | abandoned

table outcome(progress: Progress) -> Outcome {
  :waiting or :claimed(_) => :pending
  :searched               => :searched
  :abandoned              => :abandoned
}

pub data Piece { range: Range, progress: Progress }

pub type Coverage { pub readonly requested: Range, pub readonly pieces: List<Piece> }
  claim tiles(@pieces, @requested.from, @requested.to)

pub Coverage is store.Row
pub Coverage is Equal

// The pieces run from one end of the range to the other, and each begins where the last one ended.
spec fn tiles(pieces: [Piece], from: Int, to: Int) -> Bool {
  pieces.size > 0
    and pieces[0].range.from == from
    and pieces[pieces.size - 1].range.to == to
    and every i in 1..pieces.size { pieces[i - 1].range.to == pieces[i].range.from }
}

// How many of the pieces give this trial this outcome.
pub spec fn times_marked(pieces: [Piece], wanted: Outcome, trial: Int) -> Int {
  pieces.count(piece => outcome(piece.progress) == wanted and piece.range.has(trial))
}

pub spec fn times_listed(ranges: [Range], trial: Int) -> Int {
  ranges.count(range => range.has(trial))
}

pub fn Coverage.new(requested: Range) -> Coverage {
  claim result.requested == requested
  claim result.pieces == [Piece { range: requested, progress: :waiting }]

  Coverage { requested, pieces: [Piece { range: requested, progress: :waiting }] }
}

// Returns the trials that have this outcome, in order, and in as few ranges as possible.
pub fn Coverage.ranges(self, wanted: Outcome) -> List<Range> {
  claim every trial: Int {
    times_listed(result, trial) == times_marked(@pieces, wanted, trial)
  }

  var ranges = List<Range>()
  for at, piece in @pieces {
    invariant every trial: Int {
      times_listed(ranges, trial) == times_marked(@pieces[..at], wanted, trial)
    }

    if outcome(piece.progress) != wanted { continue }
    if ranges.last() is some(last) and last.to == piece.range.from {
      ranges[ranges.size - 1] = Range { from: last.from, to: piece.range.to }
    } else {
      ranges.push(piece.range)
    }
  }

  ranges
}

pub data Summary is Json {
  requested: Range,
  searched: List<Range>,
  pending: List<Range>,
  abandoned: List<Range>,
}

pub fn Coverage.summary(self) -> Summary {
  claim result.requested == @requested

  // Every requested trial is in exactly one range of the three lists, and no other trial is in any.
  claim every trial: Int {
    times_listed(result.searched, trial)
        + times_listed(result.pending, trial)
        + times_listed(result.abandoned, trial)
      == if @requested.has(trial) { 1 } else { 0 }
  }

  proof marked_once(@pieces, @requested.from, @requested.to)
  Summary {
    requested: @requested,
    searched: @ranges(:searched),
    pending: @ranges(:pending),
    abandoned: @ranges(:abandoned),
  }
}

proof fn marked_once(pieces: [Piece], from: Int, to: Int) {
  require tiles(pieces, from, to)
  claim from < to
  claim every trial: Int {
    times_marked(pieces, :searched, trial)
        + times_marked(pieces, :pending, trial)
        + times_marked(pieces, :abandoned, trial)
      == if from <= trial < to { 1 } else { 0 }
  }

  last = pieces.size - 1
  if last > 0 { marked_once(pieces[..last], from, pieces[last].range.from) }
}
