// Follows ingredients through what the kitchen makes itself.
import graph
import ./catalog { Catalog, Ingredient, Need, is_restock }
import ./names { Id }

part proofs/recipes

pub type Ingredients = Map<Id, Ingredient>

// ## The rule

pub spec fn needs_of(catalog: Catalog, id: Id) -> [Need] {
  catalog.ingredients.get(id)?.made_from else []
}

// Whether the ingredient is usable, given which others are.
pub spec fn follows_from(catalog: Catalog, usable: Set<Id>, id: Id) -> Bool {
  catalog.in_stock.has(id) and can_supply(catalog, usable, id)
}

// What has no recipe has no needs.
pub spec fn can_supply(catalog: Catalog, usable: Set<Id>, id: Id) -> Bool {
  catalog.batches.has(id) or every need in needs_of(catalog, id) { is_met(need, usable) }
}

pub spec fn is_met(need: [Id], usable: Set<Id>) -> Bool {
  any part in need { usable.has(part) }
}

// The rule adds nothing to it.
pub spec fn is_settled(catalog: Catalog, known: Set<Id>) -> Bool {
  every id: Id { known.has(id) or not follows_from(catalog, known, id) }
}

// The rule leads to it, in however many steps.
pub spec fn is_usable(catalog: Catalog, id: Id) -> Bool {
  opaque
  every known: Set<Id> { known.has(id) or not is_settled(catalog, known) }
}

pub spec fn are_usable(catalog: Catalog, ids: Set<Id>) -> Bool {
  every id: Id { ids.has(id) == is_usable(catalog, id) }
}

// ## What the kitchen can use

pub fn usable_ingredients(catalog: Catalog) -> Set<Id> {
  claim are_usable(catalog, result)
  claim every id: Id { result.has(id) == follows_from(catalog, result, id) }

  // Any order gives the same answer. With parts first, the second pass finds nothing new.
  places = places_after_parts(catalog.ingredients)
  stocked = catalog.in_stock.keys().sorted_by(id => places[id])
  var found = Set<Id>()
  loop {
    invariant is_forced(catalog, found)

    count = found.size
    for at, id in stocked {
      invariant is_forced(catalog, found) and found.size >= count
      invariant found.size > count
        or every done in stocked[..at] { found.has(done) or not follows_from(catalog, found, done) }

      if not found.has(id) and unmet_needs(catalog, found, id).is_empty() { found.add(id) }
    }

    if found.size == count {
      proof settled_and_forced(catalog, found)
      return found
    }
  }
}

// Just the needs that have no part in `usable`. A batch leaves nothing unmet.
pub spec fn are_unmet(catalog: Catalog, usable: Set<Id>, id: Id, needs: [Need]) -> Bool {
  every need: Need {
    needs.has(need)
      == (not catalog.batches.has(id)
        and needs_of(catalog, id).has(need)
        and not is_met(need, usable))
  }
}

fn unmet_needs(catalog: Catalog, usable: Set<Id>, id: Id) -> List<Need> {
  claim are_unmet(catalog, usable, id, result)
  claim result.is_empty() == can_supply(catalog, usable, id)

  if catalog.batches.has(id) { return [] }
  catalog.ingredients[id].made_from.filter(need => not need.any(part => usable.has(part)))
}

// Numbers the ingredients, so that each comes after all of its parts.
fn places_after_parts(ingredients: Ingredients) -> Map<Id, Int> {
  links = links_to_parts(ingredients, at => ingredients.value_at(at).made_from)
  var places = Map<Id, Int>()
  for place, at in links.postorder(List.filled_by(ingredients.size, at => at)) {
    places[ingredients.key_at(at)] = place
  }

  places
}

// Leads from each ingredient to the parts in some of its needs. A node is a position in the map.
fn links_to_parts(ingredients: Ingredients, needs_at: fn(Int) -> List<Need>) -> graph.Graph {
  graph.Graph.filled_by(ingredients.size, (links, at) => {
    for need in needs_at(at) {
      for part in need {
        links.add(ingredients.position(part) else panic("a part exists"))
      }
    }
  })
}

// ## What it can't make

// `waiting_for` has the parts that are marked as gone, at any depth below the unmet needs.
pub data Shortage { id: Id, unmet: List<Need>, waiting_for: List<Id> }

// Just the ingredients that have no batch and an unmet need, each with just those needs.
pub spec fn lists_shortages(catalog: Catalog, usable: Set<Id>, found: [Shortage]) -> Bool {
  opaque
  (every shortage in found { is_short(catalog, usable, shortage) })
    and every id, _ in catalog.ingredients {
      can_supply(catalog, usable, id) or any shortage in found { shortage.id == id }
    }
}

pub spec fn is_short(catalog: Catalog, usable: Set<Id>, shortage: Shortage) -> Bool {
  not can_supply(catalog, usable, shortage.id)
    and are_unmet(catalog, usable, shortage.id, shortage.unmet)
}

pub fn shortages(catalog: Catalog, usable: Set<Id>) -> List<Shortage> {
  claim lists_shortages(catalog, usable, result)

  ids = catalog.ingredients.keys()
  unmet = ids.map(id => unmet_needs(catalog, usable, id))
  links = links_to_parts(catalog.ingredients, at => unmet[at])
  gone = List.filled_by(ids.size, at => at).filter(at => not catalog.in_stock.has(ids[at]))
  var found = List<Shortage>()
  for at, id in ids {
    invariant every shortage in found { is_short(catalog, usable, shortage) }
    invariant every done in ids[..at] {
      can_supply(catalog, usable, done) or any shortage in found { shortage.id == done }
    }

    if unmet[at].is_empty() { continue }
    is_reached = links.reached([at])
    waiting_for = gone.filter(part => part != at and is_reached[part]).map(part => ids[part])
    found.push(Shortage { id, unmet: unmet[at], waiting_for })
  }

  found
}

// ## Recipes that lead back to themselves

pub spec fn has_part(ingredients: Ingredients, id: Id, part: Id) -> Bool {
  ingredients.get(id) is some(ingredient) and any need in ingredient.made_from { need.has(part) }
}

// Each has the next as a part, and it ends where it began.
pub spec fn is_circle(ingredients: Ingredients, ids: [Id]) -> Bool {
  ids.size > 1
    and ids[0] == ids[ids.size - 1]
    and every at in 1..ids.size { has_part(ingredients, ids[at - 1], ids[at]) }
}

// It follows every part, whatever is in stock.
pub fn is_made_from_itself(ingredients: Ingredients, id: Id) -> Bool {
  claim result or every ids: List<Id> { not (is_circle(ingredients, ids) and ids.has(id)) }

  below = graph.reachable(parts_of(ingredients, id), part => parts_of(ingredients, part))
  prove every whole in below {
    every part in parts_of(ingredients, whole) { below.has(part) }
  }

  prove every ids: List<Id> {
    if is_circle(ingredients, ids) and ids.has(id) { below.has(id) }
  } by {
    circle_stays_below(ingredients, id, below, ids)
  }

  below.has(id)
}

fn parts_of(ingredients: Ingredients, id: Id) -> List<Id> {
  claim every part: Id { result.has(part) == has_part(ingredients, id, part) }

  if ingredients.get(id) is some(ingredient) { ingredient.parts() } else { [] }
}
