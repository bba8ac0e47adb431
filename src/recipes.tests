import ./catalog { Need }
import ./drawn { Food, Steps, id }
import ./model

// Each pair is an ingredient and one of its parts.
fn made_from(uses: [(Food, Food)]) -> Ingredients {
  Map.of(Food.all, food => {
    parts = Set.of(uses.filter(use => use.0 == food).map(use => id(use.1.name))).keys()
    needs = parts.chunks(3).map(need => Need.of(need) else panic("a chunk is a need"))
    (id(food.name), Ingredient { name: food.name, made_from: needs })
  })
}

test "an ingredient is made from itself just if some chain of parts leads back" (
  uses: List<(Food, Food)>,
) {
  var leads_to = Set.of(uses)
  for middle in Food.all {
    for from in Food.all {
      for to in Food.all {
        if leads_to.has((from, middle)) and leads_to.has((middle, to)) { leads_to.add((from, to)) }
      }
    }
  }

  for food in Food.all {
    expect is_made_from_itself(made_from(uses), id(food.name)) == leads_to.has((food, food))
  }
}

test "what a drawn kitchen can use is the model's" (seed: u64?, steps: Steps) {
  for catalog in drawn.history(seed, steps) {
    expect usable_ingredients(catalog)
      == Set.of(catalog.ingredients.keys().filter(each => model.is_usable(catalog, each)))
  }
}

// Few drawn kitchens have much that's gone.
test "a bare kitchen's shortages are the model's" (seed: u64, gone: List<Food>) {
  var catalog = drawn.start(seed)
  for food in gone {
    catalog = drawn.after(catalog, :run_out(food))
    expect shortages(catalog, usable_ingredients(catalog)) == model.report(catalog).cannot_make
  }
}
