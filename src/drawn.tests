// Drawn restaurants, and what can happen to them. They have few ids and few prices, so that
// ingredients are shared, prices tie and choices run short.
import random { Rng }
import ./catalog {
  Catalog, Cents, Choice, Course, Dish, Group, Ids, Ingredient, Item, Meal, Need, Option, Serving,
}
import ./diner
import ./model
import ./names { Id }

pub type Food = beef | bun | potato | cabbage | cheddar | bacon | leek
pub type Shelf = sides | toppings | sauces
pub type Extra = fries | slaw | hash | cheese | bacon
pub type Plate = burger | steak | soup | pie
pub type Sitting = lunch | supper

pub type Step =
  | run_out(Food)
  | restock(Food)
  | batch(Food, Bool)
  | hide_option(Shelf, Extra, Bool)
  | hide_dish(Plate, Bool)
  | hide_meal(Sitting, Bool)
  | delete_dish(Plate)
  | delete_meal(Sitting)
  | merge(duplicate: Food, kept: Food)
  | write_ingredient(Food, seed: u64)
  | write_group(Shelf, seed: u64)
  | write_dish(Plate, seed: u64)
  | write_meal(Sitting, seed: u64)
  | crash

pub type Steps = List<Step> where it.size <= 12

pub fn id(name: Str) -> Id { Id.of(name) else panic("a case's name is an id") }

// Between `least` and `most` of the ids, or all if there are fewer, in a drawn order.
fn some_of(edit rng: Rng, ids: [Id], least: Int, most: Int) -> Ids {
  var drawn = copy ids
  rng.shuffle(edit drawn)
  drawn.truncate(least + rng.below(most - least + 1))
  drawn
}

fn draw_price(edit rng: Rng) -> Cents { [0, 0, 1, 50, 50, 100, 149, 325][rng.below(8)] }

fn draw_choice(edit rng: Rng, candidates: [Id]) -> Choice {
  least = [0, 0, 1, 1, 1, 2, 3][rng.below(7)]
  most = least + rng.below(3)
  Choice { min: least, max: most, defaults: some_of(edit rng, candidates, 0, most) }
}

fn draw_ingredient(edit rng: Rng, parts: [Id]) -> Ingredient {
  var ingredient = Ingredient { name: "Ingredient {rng.below(100)}" }
  for _ in 0..[0, 1, 1, 2, 3][rng.below(5)] {
    if Need.of(some_of(edit rng, parts, 1, 2)) is some(need) { ingredient.made_from.push(need) }
  }

  ingredient
}

// The body of a :write_ingredient. It may be circular.
pub fn ingredient(catalog: Catalog, seed: u64) -> Ingredient {
  var rng = random.new(seed)
  draw_ingredient(edit rng, catalog.ingredients.keys())
}

pub fn is_circular(catalog: Catalog, food: Food, written: Ingredient) -> Bool {
  written.made_from.any(need => need.any(part => model.leads_to(catalog, part, id(food.name))))
}

// It doesn't once it has been merged into another, until it's written again.
pub fn exists(catalog: Catalog, food: Food) -> Bool { catalog.ingredients.has(id(food.name)) }

pub fn has_recipe(catalog: Catalog, key: Id) -> Bool {
  catalog.ingredients.get(key) is some(found) and found.made_from.size > 0
}

pub fn merge_status(catalog: Catalog, duplicate: Food, kept: Food) -> Int {
  if not exists(catalog, duplicate) { return 404 }
  if not exists(catalog, kept) or kept == duplicate { return 400 }
  if model.leads_to(catalog, id(kept.name), id(duplicate.name)) { 409 } else { 200 }
}

fn draw_group(edit rng: Rng, catalog: Catalog) -> Group {
  var group = Group { name: "Group {rng.below(100)}", options: Map() }
  for key in some_of(edit rng, Extra.all.map(extra => id(extra.name)), 1, 7) {
    group.options[key] = Option {
      name: "Option {rng.below(100)}",
      price_cents: draw_price(edit rng),
      ingredients: some_of(edit rng, catalog.ingredients.keys(), 0, 2),
    }
  }

  group
}

fn draw_dish(edit rng: Rng, catalog: Catalog) -> Dish {
  var dish = Dish {
    name: "Dish {rng.below(100)}",
    price_cents: draw_price(edit rng),
    ingredients: some_of(edit rng, catalog.ingredients.keys(), 0, 2),
  }

  for key in some_of(edit rng, catalog.groups.keys(), 0, 2) {
    dish.choices[key] = draw_choice(edit rng, catalog.groups[key].options.keys())
  }

  dish
}

fn draw_meal(edit rng: Rng, catalog: Catalog) -> Meal {
  var meal = Meal {
    name: "Meal {rng.below(100)}",
    price_cents: draw_price(edit rng),
    courses: Map(),
  }

  for key in some_of(edit rng, [id("starter"), id("main")], 0, 3) {
    offered = some_of(edit rng, catalog.dishes.keys(), 1, 5)
    meal.courses[key] = Course {
      name: "Course {rng.below(100)}",
      choice: draw_choice(edit rng, offered),
      dishes: Map.of(offered, dish => (dish, Serving { supplement_cents: draw_price(edit rng) })),
    }
  }

  meal
}

// A drawn catalog in which a few things are already gone or hidden, or the diner's for no seed.
pub fn start(seed: u64?) -> Catalog {
  var rng = random.new(seed else return diner.catalog())
  var catalog = Catalog { ingredients: diner.catalog().ingredients }
  for shelf in Shelf.all {
    catalog.groups[id(shelf.name)] = draw_group(edit rng, catalog)
  }

  for plate in Plate.all {
    catalog.dishes[id(plate.name)] = draw_dish(edit rng, catalog)
  }

  for sitting in Sitting.all {
    catalog.meals[id(sitting.name)] = draw_meal(edit rng, catalog)
  }

  catalog.in_stock.extend(some_of(edit rng, diner.ingredients, 5, 7))
  catalog.hidden.extend(catalog.items().filter(_ => rng.below(12) == 0))

  // A part may have been created before or after what's made from it.
  order = some_of(edit rng, diner.ingredients, 7, 7)
  for at in rng.below(order.size + 1)..order.size {
    catalog.ingredients[order[at]] = draw_ingredient(edit rng, order[max(at - 3, 0)..at])
  }

  made = catalog.in_stock.keys().filter(key => has_recipe(catalog, key))
  catalog.batches.extend(some_of(edit rng, made, 0, 2))

  catalog
}

fn Catalog.hide(edit self, item: Item, is_hidden: Bool) {
  if is_hidden { @hidden.add(item) } else { _ = @hidden.swap_remove(item) }
}

// The catalog as the step should leave it.
pub fn after(before: Catalog, step: Step) -> Catalog {
  var catalog = copy before
  match step {
    :run_out(food) => {
      _ = catalog.in_stock.swap_remove(id(food.name))
      _ = catalog.batches.swap_remove(id(food.name))
    }
    :restock(food) => if exists(before, food) { catalog.in_stock.add(id(food.name)) }
    :batch(food, true) => if has_recipe(before, id(food.name)) {
      catalog.batches.add(id(food.name))
      catalog.in_stock.add(id(food.name))
    }
    :batch(food, false) => _ = catalog.batches.swap_remove(id(food.name))
    :hide_option(shelf, extra, is_hidden) => {
      catalog.hide(:option(id(shelf.name), id(extra.name)), is_hidden)
    }
    :hide_dish(plate, is_hidden) => catalog.hide(:dish(id(plate.name)), is_hidden)
    :hide_meal(sitting, is_hidden) => catalog.hide(:meal(id(sitting.name)), is_hidden)
    :delete_dish(plate) => catalog.dishes.retain((key, _) => key != plate.name)
    :delete_meal(sitting) => catalog.meals.retain((key, _) => key != sitting.name)
    :merge(duplicate, kept) => if merge_status(before, duplicate, kept) == 200 {
      catalog = model.merged(before, id(duplicate.name), id(kept.name))
    }
    :write_ingredient(food, seed) => {
      written = ingredient(before, seed)
      if not exists(before, food) { catalog.in_stock.add(id(food.name)) }
      if not is_circular(before, food, written) { catalog.ingredients[id(food.name)] = written }
      if written.made_from.is_empty() { _ = catalog.batches.swap_remove(id(food.name)) }
    }
    :write_group(shelf, seed) => {
      var rng = random.new(seed)
      catalog.groups[id(shelf.name)] = draw_group(edit rng, before)
    }
    :write_dish(plate, seed) => {
      var rng = random.new(seed)
      catalog.dishes[id(plate.name)] = draw_dish(edit rng, before)
    }
    :write_meal(sitting, seed) => {
      var rng = random.new(seed)
      catalog.meals[id(sitting.name)] = draw_meal(edit rng, before)
    }
    :crash => {}
  }

  // Only what exists can be hidden.
  items = catalog.items()
  catalog.hidden.retain(item => items.has(item))
  catalog
}

// The catalog at the start, and after each step.
pub fn history(seed: u64?, steps: [Step]) -> List<Catalog> {
  var catalogs: List<Catalog> = [start(seed)]
  for at, step in steps { catalogs.push(after(catalogs[at], step)) }
  catalogs
}
