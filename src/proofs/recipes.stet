part of recipes

// The rule gives each of them from the others, and can't be settled without it.
spec fn is_forced(catalog: Catalog, found: Set<Id>) -> Bool {
  (every id in found { follows_from(catalog, found, id) }) and every known: Set<Id> {
    if is_settled(catalog, known) {
      every id in found { known.has(id) }
    }
  }
}

proof fn settled_and_forced(catalog: Catalog, found: Set<Id>) {
  require is_settled(catalog, found), is_forced(catalog, found)
  claim are_usable(catalog, found)

  prove every id: Id { found.has(id) == is_usable(catalog, id) } by {
    unfold is_usable(catalog, id)
  }
}

pub proof fn usable_is_in_stock(catalog: Catalog) {
  claim every id: Id { catalog.in_stock.has(id) or not is_usable(catalog, id) }

  prove is_settled(catalog, catalog.in_stock)
  prove every id: Id { catalog.in_stock.has(id) or not is_usable(catalog, id) } by {
    unfold is_usable(catalog, id)
  }
}

pub proof fn restocking_keeps_usable(before: Catalog, after: Catalog, ingredient: Id) {
  require is_restock(before, after, ingredient)
  claim every id: Id { is_usable(after, id) or not is_usable(before, id) }

  prove every known: Set<Id> { is_settled(before, known) or not is_settled(after, known) }
  prove every id: Id { is_usable(after, id) or not is_usable(before, id) } by {
    unfold is_usable(before, id)
    unfold is_usable(after, id)
  }
}
