part of menu

// ## Choices in terms of offers

spec fn offers_at(offers: Map<Id, Offers>, key: Id) -> Offers { offers.get(key) else Offers() }

spec fn cost_at(offers: Map<Id, Offers>, key: Id, ids: [Id]) -> Int {
  cost(offers_at(offers, key), ids)
}

spec fn fits(offers: Map<Id, Offers>, key: Id, choice: Choice, ids: [Id]) -> Bool {
  choice.min <= ids.size <= choice.max and are_offered(offers_at(offers, key), ids)
}

spec fn is_cheapest(offers: Map<Id, Offers>, key: Id, choice: Choice, ids: [Id]) -> Bool {
  fits(offers, key, choice, ids) and every other: List<Id> {
    if fits(offers, key, choice, other) { cost_at(offers, key, ids) <= cost_at(offers, key, other) }
  }
}

spec fn is_filled(
  price_cents: Int,
  choices: Map<Id, Choice>,
  offers: Map<Id, Offers>,
  filled: Listing?,
) -> Bool {
  listing = filled else return any key, choice in choices {
    every ids: List<Id> { not fits(offers, key, choice, ids) }
  }

  (every key, _ in listing.cheapest { choices.has(key) })
    and (every key, _ in listing.defaults { choices.has(key) })
    and (every key, choice in choices {
      is_cheapest(offers, key, choice, picked(listing.cheapest, key))
        and fits(offers, key, choice, picked(listing.defaults, key))
    })
    and listing.choices_cents
      == choices.keys().sum(key => cost_at(offers, key, picked(listing.cheapest, key)))
    and listing.from_cents == price_cents + listing.choices_cents
}

// ## Dishes

proof fn offers_match_options(
  catalog: Catalog,
  options: Map<Id, Offers>,
  group: Id,
  choice: Choice,
  ids: [Id],
) {
  require are_options_right(catalog, options)
  claim fits(options, group, choice, ids) == orders.is_valid_choice(catalog, group, choice, ids)
  claim if fits(options, group, choice, ids) {
    cost_at(options, group, ids) == orders.choice_price(catalog, group, ids)
  }
}

proof fn dish_follows_from_fill(
  catalog: Catalog,
  options: Map<Id, Offers>,
  id: Id,
  filled: Listing?,
) {
  require are_options_right(catalog, options), catalog.dishes.has(id)
  require not catalog.hidden.has(:dish(id))
  require every ingredient in catalog.dishes[id].ingredients { catalog.in_stock.has(ingredient) }
  require is_filled(catalog.dishes[id].price_cents, catalog.dishes[id].choices, options, filled)
  claim if filled is some(listing) { can_order_dish(catalog, id, listing) }
  claim is_lowest_for_dish(catalog, id, filled)

  choices = catalog.dishes[id].choices
  if filled is some(listing) {
    prove every group, choice in choices {
      orders.is_valid_choice(catalog, group, choice, picked(listing.cheapest, group))
        and orders.is_valid_choice(catalog, group, choice, picked(listing.defaults, group))
        and cost_at(options, group, picked(listing.cheapest, group))
          == orders.choice_price(catalog, group, picked(listing.cheapest, group))
    } by {
      offers_match_options(catalog, options, group, choice, picked(listing.cheapest, group))
      offers_match_options(catalog, options, group, choice, picked(listing.defaults, group))
    }
  }

  prove every picks: Picks {
    if is_valid_dish(catalog, id, picks) {
      filled is some(listing) and listing.choices_cents <= options_price(catalog, id, picks)
    }
  } by {
    prove every group, choice in choices {
      fits(options, group, choice, picked(picks, group))
        and cost_at(options, group, picked(picks, group))
          == orders.choice_price(catalog, group, picked(picks, group))
    } by {
      offers_match_options(catalog, options, group, choice, picked(picks, group))
    }
  }
}
