// Chooses which recordings to give up when the disk needs room.
import ./recording { ByteCount }

// A recording that nothing stops from being released.
pub data Offer { name: Text, bytes: ByteCount, pending_trials: Size, added_at: Moment }

fn Offer.is_fully_searched(self) -> Bool { @pending_trials == 0 }

spec fn total(offers: [Offer]) -> Int { offers.sum(offer => offer.bytes) }

spec fn times_in(offers: [Offer], wanted: Offer) -> Int { offers.count(offer => offer == wanted) }

// Returns the offers to release in order to free `needed` bytes, which may be none. If all of them
// wouldn't be enough, it returns just the fully searched ones.
pub fn choose(offers: [Offer], needed: Int) -> List<Offer> {
  claim every chosen in result { offers.has(chosen) }
  claim every offer: Offer { times_in(result, offer) <= times_in(offers, offer) }
  claim if needed <= 0 { result.is_empty() }
  claim if total(offers) >= needed { total(result) >= needed }

  // Fully searched recordings go before partly searched ones.
  claim if result.any(chosen => chosen.pending_trials > 0) {
    every offer in offers {
      if offer.pending_trials == 0 { result.has(offer) }
    }
  }

  // No search is lost in vain: the room is made, and it wouldn't be without that recording.
  claim every chosen in result {
    if chosen.pending_trials > 0 { total(result) - chosen.bytes < needed <= total(result) }
  }

  // Fully searched ones go oldest first, and each only if those before it didn't make the room.
  claim every at, chosen in result {
    if chosen.pending_trials == 0 { total(result[..at]) < needed }
  }

  claim every at, chosen in result {
    every offer in offers {
      if offer.pending_trials == 0 and offer.added_at < chosen.added_at { result[..at].has(offer) }
    }
  }

  finished = offers.filter(offer => offer.is_fully_searched()).sorted_by(offer => offer.added_at)
  prove every each: Offer {
    times_in(finished, each) <= if each.pending_trials == 0 { times_in(offers, each) } else { 0 }
  }

  var chosen = List<Offer>(), short = needed
  for at, offer in finished {
    invariant chosen == finished[..at] and short == needed - total(chosen)
    invariant every i in 0..at { total(finished[..i]) < needed }

    prove every each: Offer { times_in(chosen, each) <= times_in(finished, each) }
    if short <= 0 { return chosen }
    chosen.push(offer)
    short -= offer.bytes
  }

  if short <= 0 { return chosen }

  unfinished = offers.filter(offer => not offer.is_fully_searched())
  surplus = unfinished.sum(offer => offer.bytes) - short
  if surplus < 0 { return chosen }
  chosen + all_but_spared(unfinished, surplus)
}

// Spares as much as fits in `surplus` bytes, beginning with the recordings that have the most
// trials to lose, and among those with the newest. Returns the rest.
fn all_but_spared(offers: [Offer], surplus: Int) -> List<Offer> {
  require surplus >= 0
  claim every lost in result { offers.has(lost) }
  claim every offer: Offer { times_in(result, offer) <= times_in(offers, offer) }
  claim total(result) >= total(offers) - surplus
  claim every lost in result { total(result) - lost.bytes < total(offers) - surplus }

  ranked = offers.sorted_by(offer => (offer.pending_trials, offer.added_at))
  var lost = List<Offer>(), left = surplus
  for at, offer in reverse ranked {
    invariant total(lost) == total(ranked[at..]) - (surplus - left) and left >= 0
    invariant every each: Offer { times_in(lost, each) <= times_in(ranked[at..], each) }
    invariant every each in lost { each.bytes > left and offers.has(each) }

    if offer.bytes <= left { left -= offer.bytes } else { lost.push(offer) }
  }

  lost
}
