part of recipes

// The rule gives each of them from the others, and can't be settled without it.
spec fn is_forced(catalog: Catalog, found: Set<Id>) -> Bool {
  (every id in found { follows_from(catalog, found, id) }) and every known: Set<Id> {
    if is_settled(catalog, known) {
      every id in found { known.has(id) }
    }
  }
}

proof fn settled_and_forced(catalog: Catalog, found: Set<Id>) {
  require is_settled(catalog, found), is_forced(catalog, found)
  claim are_usable(catalog, found)
}

pub proof fn usable_is_in_stock(catalog: Catalog) {
  claim every id: Id { catalog.in_stock.has(id) or not is_usable(catalog, id) }

  // The rule never adds what's gone, so the stock is one of the sets that `is_usable` is about.
  prove is_settled(catalog, catalog.in_stock)
}

pub proof fn restocking_keeps_usable(before: Catalog, after: Catalog, ingredient: Id) {
  require is_restock(before, after, ingredient)
  claim every id: Id { is_usable(after, id) or not is_usable(before, id) }

  // With less in stock, the rule can only add less.
  prove every known: Set<Id> { is_settled(before, known) or not is_settled(after, known) }
}

proof fn circle_stays_below(ingredients: Ingredients, id: Id, below: Set<Id>, ids: [Id]) {
  require is_circle(ingredients, ids), ids.has(id)
  require every part: Id { below.has(part) or not has_part(ingredients, id, part) }
  require every whole in below {
    every part: Id { below.has(part) or not has_part(ingredients, whole, part) }
  }

  claim below.has(id)

  // From the ingredient to the end of the list, and then from its start.
  if ids.find(id) is some(start) {
    prove every at in start + 1..ids.size { below.has(ids[at]) }
    prove below.has(ids[0])
    prove every at in 0..ids.size { below.has(ids[at]) }
  }
}
