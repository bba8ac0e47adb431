// Follows ingredients through what the kitchen makes itself.
import graph
import ./catalog { Catalog, Ingredient, Need }
import ./names { Id }

pub type Ingredients = Map<Id, Ingredient>

// ## The rule

pub spec fn needs_of(catalog: Catalog, id: Id) -> [Need] {
  catalog.ingredients.get(id)?.made_from else []
}

// Whether the ingredient is usable, given which of its parts are.
pub spec fn follows_from(catalog: Catalog, parts: Set<Id>, id: Id) -> Bool {
  catalog.in_stock.has(id)
    and (catalog.batches.has(id) or every need in needs_of(catalog, id) { is_met(need, parts) })
}

pub spec fn is_met(need: [Id], parts: Set<Id>) -> Bool {
  any part in need { parts.has(part) }
}

// The rule adds nothing to it.
pub spec fn is_settled(catalog: Catalog, known: Set<Id>) -> Bool {
  every id: Id { known.has(id) or not follows_from(catalog, known, id) }
}

// The rule leads to it, in however many steps.
pub spec fn is_usable(catalog: Catalog, id: Id) -> Bool {
  opaque
  every known: Set<Id> { known.has(id) or not is_settled(catalog, known) }
}

pub spec fn are_usable(catalog: Catalog, ids: Set<Id>) -> Bool {
  every id: Id { ids.has(id) == is_usable(catalog, id) }
}

// ## What the kitchen can use

pub fn usable(catalog: Catalog) -> Set<Id> {
  claim are_usable(catalog, result)

  // Any order gives the same answer. With parts first, the second pass finds nothing new.
  places = places_after_parts(catalog.ingredients)
  stocked = catalog.in_stock.keys().sorted_by(id => places[id])
  var found = Set<Id>()
  loop {
    count = found.size
    for id in stocked {
      if not found.has(id) and unmet_needs(catalog, found, id).is_empty() { found.add(id) }
    }

    if found.size == count { return found }
  }
}

// A batch leaves nothing unmet.
fn unmet_needs(catalog: Catalog, parts: Set<Id>, id: Id) -> List<Need> {
  if catalog.batches.has(id) { return [] }
  catalog.ingredients[id].made_from.filter(need => not need.any(part => parts.has(part)))
}

// Numbers the ingredients, so that each comes after all of its parts.
fn places_after_parts(ingredients: Ingredients) -> Map<Id, Int> {
  links = links_to_parts(ingredients, at => ingredients.value_at(at).made_from)
  var places = Map<Id, Int>()
  for place, at in links.postorder(List.filled_by(ingredients.size, at => at)) {
    places[ingredients.key_at(at)] = place
  }

  places
}

// Leads from each ingredient to the parts in some of its needs. A node is a position in the map.
fn links_to_parts(ingredients: Ingredients, needs_at: fn(Int) -> List<Need>) -> graph.Graph {
  graph.Graph.filled_by(ingredients.size, (links, at) => {
    for need in needs_at(at) {
      for part in need {
        links.add(ingredients.position(part) else panic("a part exists"))
      }
    }
  })
}

// ## What it can't make

// `waiting_for` has the parts that are marked as gone, at any depth below the unmet needs.
pub data Shortage { id: Id, unmet: List<Need>, waiting_for: List<Id> }

pub fn shortages(catalog: Catalog, usable_ids: Set<Id>) -> List<Shortage> {
  ids = catalog.ingredients.keys()
  unmet = ids.map(id => unmet_needs(catalog, usable_ids, id))
  links = links_to_parts(catalog.ingredients, at => unmet[at])
  gone = List.filled_by(ids.size, at => at).filter(at => not catalog.in_stock.has(ids[at]))
  var found = List<Shortage>()
  for at, id in ids {
    if unmet[at].is_empty() { continue }
    is_reached = links.reached([at])
    waiting_for = gone.filter(part => part != at and is_reached[part]).map(part => ids[part])
    found.push(Shortage { id, unmet: unmet[at], waiting_for })
  }

  found
}

// ## Recipes that lead back to themselves

// It follows every part, whatever is in stock.
pub fn is_made_from_itself(ingredients: Ingredients, id: Id) -> Bool {
  graph.reachable(parts_of(ingredients, id), part => parts_of(ingredients, part)).has(id)
}

fn parts_of(ingredients: Ingredients, id: Id) -> List<Id> {
  if ingredients.get(id) is some(ingredient) { ingredient.parts() } else { [] }
}
