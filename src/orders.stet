// What a valid order is, and what it costs. The menu's claims are stated in these terms, so the
// spec functions read the catalog alone, and call none of the code that they judge.
import ./catalog { Catalog, Choice, Option }
import ./names { Id }

// The options that a guest picked for a dish, by group. A group that's left out has no picks.
pub type Picks = Map<Id, List<Id>>

// ## The rules

pub spec fn picked(picks: Picks, key: Id) -> [Id] { picks.get(key) else [] }

pub spec fn option_in(catalog: Catalog, group: Id, id: Id) -> Option? {
  (try catalog.groups.get(group)).options.get(id)
}

pub spec fn is_available(catalog: Catalog, group: Id, id: Id) -> Bool {
  option = option_in(catalog, group, id) else return false
  not catalog.hidden.has(:option(group, id))
    and every ingredient in option.ingredients { catalog.in_stock.has(ingredient) }
}

pub spec fn is_valid_choice(catalog: Catalog, group: Id, choice: Choice, ids: [Id]) -> Bool {
  choice.min <= ids.size <= choice.max
    and ids.all_distinct(id => id)
    and every id in ids { is_available(catalog, group, id) }
}

pub spec fn is_valid_dish(catalog: Catalog, id: Id, picks: Picks) -> Bool {
  dish = catalog.dishes.get(id) else return false
  not catalog.hidden.has(:dish(id))
    and (every ingredient in dish.ingredients { catalog.in_stock.has(ingredient) })
    and (every group, _ in picks { dish.choices.has(group) })
    and every group, choice in dish.choices {
      is_valid_choice(catalog, group, choice, picked(picks, group))
    }
}

pub spec fn choice_price(catalog: Catalog, group: Id, ids: [Id]) -> Int {
  ids.sum(id => option_in(catalog, group, id)?.price_cents else 0)
}

pub spec fn options_price(catalog: Catalog, id: Id, picks: Picks) -> Int {
  dish = catalog.dishes.get(id) else return 0
  dish.choices.keys().sum(group => choice_price(catalog, group, picked(picks, group)))
}

pub spec fn dish_price(catalog: Catalog, id: Id, picks: Picks) -> Int {
  (catalog.dishes.get(id)?.price_cents else 0) + options_price(catalog, id, picks)
}

// ## Checking an order

// `unavailable` also covers what's hidden or doesn't exist, since a guest mustn't tell those apart.
pub type Problem = unavailable | no_such_choice | too_few | too_many | picked_twice

// `at` is the id of the item or the choice that has the problem.
pub data Refusal { problem: Problem, at: Id }

// Returns the price of an order for a dish, or fails with a Refusal.
pub fn quote_dish(catalog: Catalog, id: Id, picks: Picks) -> Int {
  claim succeeds == is_valid_dish(catalog, id, picks)
  claim if succeeds { result == dish_price(catalog, id, picks) }

  options_cents = quote_options(catalog, id, picks)
  catalog.dishes[id].price_cents + options_cents
}

fn quote_options(catalog: Catalog, id: Id, picks: Picks) -> Int {
  claim succeeds == is_valid_dish(catalog, id, picks)
  claim if succeeds { result == options_price(catalog, id, picks) }

  dish = catalog.dishes.get(id) else fail Refusal { problem: :unavailable, at: id }
  if not catalog.can_serve(:dish(id), dish.ingredients) {
    fail Refusal { problem: :unavailable, at: id }
  }

  for group, _ in picks {
    if not dish.choices.has(group) { fail Refusal { problem: :no_such_choice, at: group } }
  }

  groups = dish.choices.keys()
  var cents = 0
  for at, group in groups {
    invariant cents == groups[..at].sum(each => choice_price(catalog, each, picked(picks, each)))

    invariant every done in groups[..at] {
      is_valid_choice(catalog, done, dish.choices[done], picked(picks, done))
    }

    cents += quote_choice(catalog, group, dish.choices[group], picks.get(group) else [])
  }

  cents
}

fn quote_choice(catalog: Catalog, group: Id, choice: Choice, ids: [Id]) -> Int {
  claim succeeds == is_valid_choice(catalog, group, choice, ids)
  claim if succeeds { result == choice_price(catalog, group, ids) }

  check_count(group, choice, ids.size)
  if Set.of(ids).size != ids.size { fail Refusal { problem: :picked_twice, at: group } }

  var cents = 0
  for at, id in ids {
    invariant cents == choice_price(catalog, group, ids[..at])

    invariant every done in ids[..at] { is_available(catalog, group, done) }

    cents += quote_option(catalog, group, id)
  }

  cents
}

fn quote_option(catalog: Catalog, group: Id, id: Id) -> Int {
  claim succeeds == is_available(catalog, group, id)
  claim if succeeds {
    result == (option_in(catalog, group, id)?.price_cents else 0)
  }

  if catalog.groups.get(group) is some(found)
      and found.options.get(id) is some(option)
      and catalog.can_serve(:option(group, id), option.ingredients) {
    return option.price_cents
  }

  fail Refusal { problem: :unavailable, at: id }
}

fn check_count(key: Id, choice: Choice, count: Size) {
  if count < choice.min { fail Refusal { problem: :too_few, at: key } }
  if count > choice.max { fail Refusal { problem: :too_many, at: key } }
}
