import ./catalog { Choice, Serving }
import ./diner
import ./drawn { Steps }
import ./model

fn why(catalog: Catalog, item: Item) -> List<Reason> {
  report(catalog).off_menu
    .filter(absence => absence.item == item)
    .flat_map(absence => absence.reasons)
}

test "a full menu has nothing to report" {
  expect report(diner.catalog())
    == Report { gone_ingredients: [], batches: [], cannot_make: [], off_menu: [] }
}

test "reasons lead from a meal, through its dishes and their options, to the ingredients" {
  catalog = diner.catalog(gone: ["bun", "potato"])
  expect report(catalog).gone_ingredients == ["bun", "potato"]
  expect why(catalog, :meal("lunch")) == [
    :too_few_dishes(ShortCourse {
      course: "main",
      needed: 1,
      left: 0,
      unavailable: ["steak", "burger"],
      deleted: [],
    }),
  ]
  expect why(catalog, :dish("burger")) == [:missing_ingredients(Missing { ingredients: ["bun"] })]
  expect why(catalog, :dish("steak")) == [
    :too_few_options(ShortGroup {
      group: "sides",
      needed: 2,
      left: 1,
      unavailable: ["fries", "hash"],
    }),
  ]
  expect why(catalog, :option("sides", "hash"))
    == [:missing_ingredients(Missing { ingredients: ["potato"] })]
}

test "an item has every reason that applies" {
  var catalog = diner.catalog(gone: ["beef", "bun", "potato", "cabbage"])
  catalog.hidden.add(:dish("burger"))
  expect why(catalog, :dish("burger")) == [
    :hidden_by_hand,
    :missing_ingredients(Missing { ingredients: ["beef", "bun"] }),
    :too_few_options(ShortGroup {
      group: "sides",
      needed: 1,
      left: 0,
      unavailable: ["fries", "slaw", "hash"],
    }),
  ]
}

fn with_optional_courses(take catalog: Catalog) -> Catalog {
  for _, edit meal in catalog.meals {
    for _, edit course in meal.courses { course.choice = Choice { ..course.choice, min: 0 } }
  }

  catalog
}

test "an empty meal names each dish once, where it's first listed" {
  var catalog = with_optional_courses(diner.catalog(gone: ["beef", "leek"]))
  for course in ["starter", "main"] {
    for dish in ["tart", "burger", "pie"] {
      catalog.meals["lunch"].courses[drawn.id(course)].dishes[drawn.id(dish)] = Serving {}
    }
  }

  empty = EmptyMeal { unavailable: ["soup", "burger", "steak"], deleted: ["tart", "pie"] }
  expect why(catalog, :meal("lunch")) == [:no_dishes_left(empty)]
}

test "an empty meal that has a required course is only reported for that" {
  expect why(diner.catalog(gone: ["beef", "leek"]), :meal("lunch")) is [:too_few_dishes(_)]
}

// Few drawn meals have only optional courses.
test "drawn meals of optional courses have the model's reasons" (seed: u64?, steps: Steps) {
  for catalog in drawn.history(seed, steps).map(each => with_optional_courses(each)) {
    expect report(catalog) == model.report(catalog)
  }
}

test "a drawn restaurant's reasons are the model's" (seed: u64?, steps: Steps) {
  for catalog in drawn.history(seed, steps) {
    told = report(catalog)
    expect told == model.report(catalog)
    expect told.off_menu.all(absence => not absence.reasons.is_empty())
  }
}
