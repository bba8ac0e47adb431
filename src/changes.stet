// What a change to the catalog does to the menu.
import json { Json }
import ./catalog { Catalog, Item }
import ./menu { Menu }
import ./names { Id }

// Prices and defaults are only compared for items that are on the menu both before and after.
pub data Changes is Json {
  taken_off: List<Item> = [],
  brought_back: List<Item> = [],
  prices: List<PriceChange> = [],
  defaults: List<DefaultsChange> = [],
}

pub data PriceChange { item: Item, was_cents: Int, now_cents: Int }

// `choice` is a dish's group, or a meal's course.
pub data DefaultsChange { item: Item, choice: Id, was: List<Id>, now: List<Id> }

pub fn between(before: Catalog, after: Catalog) -> Changes {
  (was, now) = (Menu(before), Menu(after))
  items = after.items()
  var changes = Changes {
    taken_off: before.items().filter(item => was.has(item) and not now.has(item)),
    brought_back: items.filter(item => now.has(item) and not was.has(item)),
  }

  for item in items {
    earlier = was.listing(item) else continue
    later = now.listing(item) else continue
    if earlier.from_cents != later.from_cents {
      changes.prices.push(PriceChange {
        item,
        was_cents: earlier.from_cents,
        now_cents: later.from_cents,
      })
    }

    for choice, ticked in later.defaults {
      if earlier.defaults.get(choice) is some(was_ticked) and Set.of(was_ticked) != Set.of(ticked) {
        changes.defaults.push(DefaultsChange { item, choice, was: was_ticked, now: ticked })
      }
    }
  }

  changes
}

pub fn if_restocked(catalog: Catalog, ingredient: Id) -> Changes {
  between(catalog, catalog.restocked(ingredient))
}
