part of picking

proof fn picks_are_limited(offers: Offers) {
  claim every picks: List<Id> {
    if are_offered(offers, picks) { picks.size <= offers.size }
  } by {
    pigeonhole(picks, id => id, offers.keys())
  }
}

proof fn all_picked(offers: Offers, picks: [Id]) {
  require are_offered(offers, picks)
  claim picks.size <= offers.size
  claim if every id, _ in offers { picks.has(id) } { picks.size == offers.size } by {
    pigeonhole(offers.keys(), id => id, picks)
  }

  pigeonhole(picks, id => id, offers.keys())
}

// Each of `best` is paired with itself if `other` has it, and otherwise with something in `other`
// that `best` passed over, which costs at least as much.
proof fn cheapest_cost_least(offers: Offers, best: [Id], other: [Id]) {
  require are_offered(offers, best), are_offered(offers, other), best.size <= other.size
  require every id in other {
    best.has(id) or every pick in best { offers[pick] <= offers[id] }
  }

  claim cost(offers, best) <= cost(offers, other)
  decreases best.size

  if best.size == 0 { return }
  last = best.size - 1
  distinct_without(best, last, id => id)
  sum_without(best, last, id => offers.get(id) else 0)
  if other.find_where(id => id == best[last]) is some(at) {
    distinct_without(other, at, id => id)
    cheapest_cost_least(offers, best.without(last), other.without(at))
  } else if other.find_where(id => not best.has(id)) is some(at) {
    distinct_without(other, at, id => id)
    cheapest_cost_least(offers, best.without(last), other.without(at))
  } else {
    pigeonhole(other, id => id, best.without(last))
  }
}
