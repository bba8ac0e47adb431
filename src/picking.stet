// Filling one choice from what's on offer. It's the same job for a dish's options and for a set
// meal's courses.
import ./names { Id }

part proofs/picking

// What can be picked right now, in the owner's order, with the least that each adds to the bill.
pub type Offers = Map<Id, Size>

pub spec fn cost(offers: Offers, picks: [Id]) -> Int { picks.sum(id => offers.get(id) else 0) }

// Each pick is on offer, and none is made twice.
pub spec fn are_offered(offers: Offers, picks: [Id]) -> Bool {
  picks.all_distinct(id => id) and every id in picks { offers.has(id) }
}

spec fn is_cheapest_first(offers: Offers, picks: [Id]) -> Bool {
  every later in 0..picks.size {
    every at in 0..later {
      (offers.get(picks[at]) else 0) <= (offers.get(picks[later]) else 0)
    }
  }
}

// The `count` cheapest offers that aren't taken, or all of them if there are fewer. A tie goes to
// the one that the owner listed first.
fn cheapest_spares(offers: Offers, taken: [Id], count: Size) -> List<Id> {
  claim are_offered(offers, result) and every id in result { not taken.has(id) }
  claim result.size <= count and is_cheapest_first(offers, result)
  claim result.size == count or every id, _ in offers { taken.has(id) or result.has(id) }
  claim every id, cents in offers {
    taken.has(id) or result.has(id) or every pick in result { offers[pick] <= cents }
  }

  if count == 0 { return [] }  // Most choices have no default to replace, so don't sort for them.

  var spares = offers.keys().filter(id => not taken.has(id))
  spares.sort_by(id => offers[id])
  spares.truncate(count)
  spares
}

// The cheapest way to make at least `count` picks, or none if too few are on offer.
pub fn cheapest(offers: Offers, count: Size) -> List<Id>? {
  claim (result is none) == (offers.size < count)
  claim if result is some(picks) { are_offered(offers, picks) and picks.size == count }
  claim every other: List<Id> {
    if are_offered(offers, other) and other.size >= count {
      result is some(picks) and cost(offers, picks) <= cost(offers, other)
    }
  }

  proof picks_are_limited(offers)
  if offers.size < count { return none }

  picks = cheapest_spares(offers, [], count)
  prove every other: List<Id> {
    if are_offered(offers, other) and other.size >= count {
      cost(offers, picks) <= cost(offers, other)
    }
  } by {
    cheapest_cost_least(offers, picks, other)
  }

  picks
}

// `picks` keeps what's preferred and on offer, and has as many of the cheapest others as it may.
pub spec fn tops_up(offers: Offers, preferred: [Id], least: Int, budget: Int, picks: [Id]) -> Bool {
  wanted = max(preferred.size, least)
  unspent = budget + cost(offers, preferred) - cost(offers, picks)
  (every id in preferred { picks.has(id) == offers.has(id) })
    and picks.size <= wanted
    and (picks.size <= least or unspent >= 0)
    and every spare, cents in offers {
      picks.has(spare)
        or ((picks.size == wanted or cents > unspent)
          and every pick in picks { preferred.has(pick) or (offers.get(pick) else 0) <= cents })
    }
}

// What's ticked before the guest touches anything. It keeps the owner's defaults that are on offer,
// and adds the cheapest other offers to replace the rest, or to make up `least` picks. It only goes
// beyond `least` while those spares together are within the budget.
pub fn defaults(offers: Offers, preferred: [Id], least: Size, budget: Size) -> List<Id> {
  proved require preferred.all_distinct(id => id)
  claim are_offered(offers, result)
  claim result.size >= min(least, offers.size)
  claim tops_up(offers, preferred, least, budget, result)

  kept = preferred.filter(id => offers.has(id))
  spares = cheapest_spares(offers, kept, max(preferred.size, least) - kept.size)
  picks = kept + spares[..count_affordable(offers, spares, least - kept.size, budget)]
  proof all_picked(offers, picks)
  picks
}

// How many spares to take from the front. The first `needed` are taken whatever they cost.
fn count_affordable(offers: Offers, spares: [Id], needed: Int, budget: Size) -> Size {
  claim min(needed, spares.size) <= result <= spares.size
  claim result <= needed or cost(offers, spares[..result]) <= budget
  claim result == spares.size or cost(offers, spares[..result + 1]) > budget

  var cents = 0
  for at, spare in spares {
    invariant cents == cost(offers, spares[..at]) and (at <= needed or cents <= budget)

    cents += offers[spare]
    if at >= needed and cents > budget { return at }
  }

  spares.size
}
