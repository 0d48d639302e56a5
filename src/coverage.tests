type Few = Int where 1 <= it <= 12
type Start = Int where 0 <= it <= 30
type Step = take_trials(Few, Start) | finish(Few) | give_back(Few)

fn holder(id: Str) -> Claim { Claim { id, machine: "gpu", expires_at: Moment.epoch() } }

// The model has a word for each trial: "waiting", "searched" or the id of its claim.
fn runs(model: [Text], matches: fn(Str) -> Bool) -> List<Range> {
  var found = List<Range>(), from = 0
  while from < model.size {
    var to = from
    while to < model.size and matches(model[to]) { to += 1 }
    if to > from { found.push(Range { from, to }) }
    from = to + 1
  }

  found
}

test "claims agree with a model that has a word for each trial" (steps: List<Step>) {
  var coverage = Coverage(Range { from: 0, to: 30 }), model = List<Text>.filled(30, "waiting")
  for number, step in steps {
    match step {
      :take_trials(limit, resume_at) => {
        ahead = runs(model[resume_at..], word => word == "waiting")
          .map(free => Range { from: resume_at + free.from, to: resume_at + free.to })
        expected = (ahead + runs(model, word => word == "waiting")).first()
          .map(free => Range { from: free.from, to: min(free.to, free.from + limit) })
        expect coverage.claim_next(holder("{number}"), limit, resume_at) == expected
        if expected is some(given) {
          for trial in given.from..given.to { model[trial] = "{number}" }
        }
      }
      :finish(which) | :give_back(which) => {
        claims = coverage.claims()
        if claims.is_empty() { continue }
        id = claims[which % claims.size].holder.id
        held = coverage.find_claim(id) else panic("a listed claim can be found")
        coverage.end_claim(held, was_searched: step is :finish(_))
        for edit word in model {
          if word == id {
            word = if step is :finish(_) { "searched" } else { "waiting" }
          }
        }

        expect coverage.find_claim(id) is none
      }
    }

    expect coverage.ranges(:searched) == runs(model, word => word == "searched")
    expect coverage.ranges(:pending) == runs(model, word => word != "searched")
    expect coverage.waiting_trials() == model.count(word => word == "waiting")
    expect coverage.claim_count() == Set.of(model.filter(word => word.to_int() is not none)).size
  }
}

test "a range that's searched a trial at a time ends up as one piece" {
  var coverage = Coverage(Range { from: 5, to: 50 })
  while coverage.claim_next(holder("a"), 1, resume_at: 20) is not none {
    coverage.end_claim(coverage.claims()[0], was_searched: true)
  }

  expect coverage.pieces == [Piece { range: Range { from: 5, to: 50 }, progress: :searched }]
}
