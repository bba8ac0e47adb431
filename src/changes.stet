// What a change to the catalog does to the menu.
import json { Json }
import ./catalog { Catalog, Item }
import ./menu { Menu }
import ./names { Id }

// Prices and defaults are only compared for items that are on the menu both before and after.
pub data Changes is Json {
  taken_off: List<Item> = [],
  brought_back: List<Item> = [],
  prices: List<PriceChange> = [],
  defaults: List<DefaultsChange> = [],
}

pub data PriceChange { item: Item, was_cents: Int, now_cents: Int }

// `choice` is a dish's group, or a meal's course.
pub data DefaultsChange { item: Item, choice: Id, was: List<Id>, now: List<Id> }

pub fn between(before: Catalog, after: Catalog) -> Changes {
  claim if Menu(before) returns was and Menu(after) returns now {
    lists_only_on(was, now, result.taken_off)
      and lists_only_on(now, was, result.brought_back)
      and lists_new_prices(was, now, result.prices)
  }

  (was, now) = (Menu(before), Menu(after))
  proof menu.lists_known_items(before, was)
  proof menu.lists_known_items(after, now)
  items = after.items()
  Changes {
    taken_off: only_on(was, now, before.items()),
    brought_back: only_on(now, was, items),
    prices: new_prices(was, now, items),
    defaults: new_defaults(was, now, items),
  }
}

pub fn if_restocked(catalog: Catalog, ingredient: Id) -> Changes {
  claim every item in result.brought_back { not catalog.hidden.has(item) }
  claim if catalog.restocked(ingredient) returns after
      and Menu(catalog) returns was
      and Menu(after) returns now {
    lists_only_on(now, was, result.brought_back) and lists_new_prices(was, now, result.prices)
  }

  between(catalog, catalog.restocked(ingredient))
}

// Just what's on the one menu and not on the other.
pub spec fn lists_only_on(one: Menu, other: Menu, items: [Item]) -> Bool {
  every item: Item { items.has(item) == (one.has(item) and not other.has(item)) }
}

fn only_on(one: Menu, other: Menu, items: [Item]) -> List<Item> {
  proved require every item: Item { items.has(item) or not one.has(item) }
  claim lists_only_on(one, other, result)

  items.filter(item => one.has(item) and not other.has(item))
}

// Just the starting prices that differ, each with what it was and what it is.
pub spec fn lists_new_prices(was: Menu, now: Menu, prices: [PriceChange]) -> Bool {
  (every change in prices { is_new_price(was, now, change) }) and every item: Item {
    not is_repriced(was, now, item) or any change in prices { change.item == item }
  }
}

pub spec fn is_repriced(was: Menu, now: Menu, item: Item) -> Bool {
  was.listing(item) is some(earlier)
    and now.listing(item) is some(later)
    and earlier.from_cents != later.from_cents
}

pub spec fn is_new_price(was: Menu, now: Menu, change: PriceChange) -> Bool {
  was.listing(change.item)?.from_cents == change.was_cents
    and now.listing(change.item)?.from_cents == change.now_cents
    and change.was_cents != change.now_cents
}

fn new_prices(was: Menu, now: Menu, items: [Item]) -> List<PriceChange> {
  proved require every item: Item { items.has(item) or not now.has(item) }
  claim lists_new_prices(was, now, result)

  var prices = List<PriceChange>()
  for at, item in items {
    invariant every change in prices { is_new_price(was, now, change) }
    invariant every done in items[..at] {
      not is_repriced(was, now, done) or any change in prices { change.item == done }
    }

    was_cents = was.listing(item)?.from_cents else continue
    now_cents = now.listing(item)?.from_cents else continue
    if was_cents != now_cents { prices.push(PriceChange { item, was_cents, now_cents }) }
  }

  prices
}

fn new_defaults(was: Menu, now: Menu, items: [Item]) -> List<DefaultsChange> {
  var defaults = List<DefaultsChange>()
  for item in items {
    earlier = was.listing(item) else continue
    later = now.listing(item) else continue
    for choice, ticked in later.defaults {
      if earlier.defaults.get(choice) is some(was_ticked) and Set.of(was_ticked) != Set.of(ticked) {
        defaults.push(DefaultsChange { item, choice, was: was_ticked, now: ticked })
      }
    }
  }

  defaults
}
