// Follows ingredients through what the kitchen makes itself.
import graph
import ./catalog { Ingredient }
import ./names { Id }

pub type Ingredients = Map<Id, Ingredient>

// ## Recipes that lead back to themselves

// It follows every part, whatever is in stock.
pub fn is_made_from_itself(ingredients: Ingredients, id: Id) -> Bool {
  graph.reachable(parts_of(ingredients, id), part => parts_of(ingredients, part)).has(id)
}

fn parts_of(ingredients: Ingredients, id: Id) -> List<Id> {
  if ingredients.get(id) is some(ingredient) { ingredient.parts() } else { [] }
}
