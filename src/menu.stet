// Works out what guests see from the catalog: first the options that remain, and then the dishes
// that those can fill.
import ./catalog { Catalog, Choice }
import ./names { Id }
import ./orders { Picks, dish_price, is_available, is_valid_dish, option_in, options_price, picked }
import ./picking { Offers, are_offered, cost }

part proofs/menu

// An item that's on the menu.
pub data Listing {
  from_cents: Int,
  choices_cents: Size,  // The part of `from_cents` that its required choices add.
  cheapest: Picks,
  defaults: Picks,
}

// Only what can be ordered is in it.
pub type Menu { pub readonly options: Map<Id, Offers>, pub readonly dishes: Map<Id, Listing> }

pub fn Menu.new(catalog: Catalog) -> Menu {
  claim are_options_right(catalog, result.options)
  claim are_dishes_right(catalog, result.dishes)

  options = open_options(catalog)
  Menu { dishes: list_dishes(catalog, options), options }
}

// ## What it promises

// Each group has just its available options, at their own prices.
pub spec fn are_options_right(catalog: Catalog, options: Map<Id, Offers>) -> Bool {
  (every group: Id { options.has(group) == catalog.groups.has(group) })
    and every group, offers in options { are_offers_right(catalog, group, offers) }
}

pub spec fn are_offers_right(catalog: Catalog, group: Id, offers: Offers) -> Bool {
  (every id: Id { offers.has(id) == is_available(catalog, group, id) })
    and every id, cents in offers { option_in(catalog, group, id)?.price_cents == cents }
}

pub spec fn are_dishes_right(catalog: Catalog, dishes: Map<Id, Listing>) -> Bool {
  (every id, listing in dishes { can_order_dish(catalog, id, listing) })
    and every id, _ in catalog.dishes { is_lowest_for_dish(catalog, id, dishes.get(id)) }
}

// A listed dish can be ordered for its starting price, and with its defaults.
pub spec fn can_order_dish(catalog: Catalog, id: Id, listing: Listing) -> Bool {
  is_valid_dish(catalog, id, listing.cheapest)
    and dish_price(catalog, id, listing.cheapest) == listing.from_cents
    and options_price(catalog, id, listing.cheapest) == listing.choices_cents
    and is_valid_dish(catalog, id, listing.defaults)
}

// If the dish has any valid order then it's listed, and for no more than that order costs.
pub spec fn is_lowest_for_dish(catalog: Catalog, id: Id, listing: Listing?) -> Bool {
  every picks: Picks {
    if is_valid_dish(catalog, id, picks) {
      listing is some(listed) and listed.from_cents <= dish_price(catalog, id, picks)
    }
  }
}

// ## Options

fn open_options(catalog: Catalog) -> Map<Id, Offers> {
  claim are_options_right(catalog, result)

  var options = Map<Id, Offers>()
  for id, _ in catalog.groups { options[id] = group_offers(catalog, id) }
  options
}

fn group_offers(catalog: Catalog, group: Id) -> Offers {
  proved require catalog.groups.has(group)
  claim are_offers_right(catalog, group, result)

  options = catalog.groups[group].options
  ids = options.keys()
  var offers = Offers()
  for at, id in ids {
    invariant every each: Id {
      offers.has(each) == (ids[..at].has(each) and is_available(catalog, group, each))
    }

    invariant every each, cents in offers { option_in(catalog, group, each)?.price_cents == cents }

    option = options[id]
    prove catalog.can_serve(:option(group, id), option.ingredients)
      == is_available(catalog, group, id)
    if catalog.can_serve(:option(group, id), option.ingredients) { offers[id] = option.price_cents }
  }

  offers
}

// ## Dishes

fn list_dishes(catalog: Catalog, options: Map<Id, Offers>) -> Map<Id, Listing> {
  proved require are_options_right(catalog, options)
  claim are_dishes_right(catalog, result)

  var dishes = Map<Id, Listing>()
  for id, _ in catalog.dishes {
    invariant every done, listing in dishes {
      can_order_dish(catalog, done, listing) and not _rest.has(done)
    }

    invariant every done, _ in catalog.dishes {
      _rest.has(done) or is_lowest_for_dish(catalog, done, dishes.get(done))
    }

    if list_dish(catalog, options, id) is some(listing) { dishes[id] = listing }
  }

  dishes
}

fn list_dish(catalog: Catalog, options: Map<Id, Offers>, id: Id) -> Listing? {
  proved require are_options_right(catalog, options) and catalog.dishes.has(id)
  claim if result is some(listing) { can_order_dish(catalog, id, listing) }
  claim is_lowest_for_dish(catalog, id, result)

  dish = catalog.dishes[id]
  if not catalog.can_serve(:dish(id), dish.ingredients) { return none }

  listing = fill(dish.price_cents, dish.choices, options)
  proof dish_follows_from_fill(catalog, options, id, listing)
  listing
}

// ## Filling an item's choices

// Each choice picks from the offers under its own key. Returns none if one can't be filled.
fn fill(price_cents: Int, choices: Map<Id, Choice>, offers: Map<Id, Offers>) -> Listing? {
  claim is_filled(price_cents, choices, offers, result)

  nothing = Offers()
  keys = choices.keys()
  var cheapest = Picks(), defaults = Picks(), choices_cents: Size = 0
  for at, key in keys {
    invariant every done, _ in cheapest { keys[..at].has(done) }
    invariant every done, _ in defaults { keys[..at].has(done) }
    invariant every done in keys[..at] {
      is_cheapest(offers, done, choices[done], picked(cheapest, done))
        and fits(offers, done, choices[done], picked(defaults, done))
    }

    invariant choices_cents == keys[..at].sum(done => cost_at(offers, done, picked(cheapest, done)))

    choice = choices[key]
    on_offer = offers.get(key) else nothing
    picks = try picking.cheapest(on_offer, choice.min)
    choices_cents += picks.sum(id => on_offer[id])
    cheapest[key] = picks
    defaults[key] = picking.defaults(on_offer, choice.defaults, choice.min)
  }

  Listing { from_cents: price_cents + choices_cents, choices_cents, cheapest, defaults }
}
