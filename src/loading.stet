// Reads a restaurant's catalog from its tables.
import sql { Row }
import server/db { Tx }
import ./access { Reader }
import ./catalog {
  Catalog, Cents, Choice, Course, Dish, Group, Ids, Ingredient, Meal, Need, Option, PickCount,
  Serving,
}
import ./names { Id, Name }

// It's all from one moment, since a query has one snapshot and a change has locked the restaurant.
pub fn load(reader: Reader, edit tx: Tx) -> Catalog {
  var catalog = Catalog {}
  load_ingredients(reader, edit tx, edit catalog)
  load_groups(reader, edit tx, edit catalog)
  load_dishes(reader, edit tx, edit catalog)
  load_meals(reader, edit tx, edit catalog)
  catalog
}

data IngredientRow is Row { id: Id, name: Name, in_stock: Bool, has_batch: Bool }
data NeedRow is Row { ingredient_id: Id, parts: Need }

pub fn load_ingredients(reader: Reader, edit tx: Tx, edit catalog: Catalog) {
  for row in tx.all<IngredientRow>("select * from {reader.ingredients()} order by position") {
    catalog.ingredients[row.id] = Ingredient { name: row.name }
    if row.in_stock { catalog.in_stock.add(row.id) }
    if row.has_batch { catalog.batches.add(row.id) }
  }

  needs = tx.all<NeedRow>("""
    select ingredient_id, array_agg(part_id order by position) as parts
    from {reader.recipe_parts()} group by ingredient_id, need order by need
    """)

  for row in needs {
    catalog.ingredients[row.ingredient_id].made_from.push(row.parts)
  }
}

data GroupRow is Row { id: Id, name: Name }

data OptionRow is Row {
  group_id: Id,
  id: Id,
  name: Name,
  price_cents: Cents,
  is_hidden: Bool,
  ingredients: Ids,
}

fn load_groups(reader: Reader, edit tx: Tx, edit catalog: Catalog) {
  for row in tx.all<GroupRow>("select * from {reader.groups()} order by position") {
    catalog.groups[row.id] = Group { name: row.name, options: Map() }
  }

  rows = tx.all<OptionRow>("""
    select *, array(
      select ingredient_id from {reader.option_ingredients()} used
      where used.group_id = group_option.group_id and used.option_id = group_option.id
      order by used.position) as ingredients
    from {reader.options()} order by position
    """)

  for row in rows {
    option = Option { name: row.name, price_cents: row.price_cents, ingredients: row.ingredients }
    catalog.groups[row.group_id].options[row.id] = option
    if row.is_hidden { catalog.hidden.add(:option(row.group_id, row.id)) }
  }
}

data DishRow is Row { id: Id, name: Name, price_cents: Cents, is_hidden: Bool, ingredients: Ids }

data ChoiceRow is Row {
  dish_id: Id,
  group_id: Id,
  min_picks: PickCount,
  max_picks: PickCount,
  defaults: Ids,
}

fn load_dishes(reader: Reader, edit tx: Tx, edit catalog: Catalog) {
  rows = tx.all<DishRow>("""
    select *, array(
      select ingredient_id from {reader.dish_ingredients()} used
      where used.dish_id = dish.id order by used.position) as ingredients
    from {reader.dishes()} order by position
    """)

  for row in rows {
    catalog.dishes[row.id] = Dish {
      name: row.name,
      price_cents: row.price_cents,
      ingredients: row.ingredients,
    }

    if row.is_hidden { catalog.hidden.add(:dish(row.id)) }
  }

  for row in tx.all<ChoiceRow>("select * from {reader.dish_choices()} order by position") {
    choice = Choice { min: row.min_picks, max: row.max_picks, defaults: row.defaults }
    catalog.dishes[row.dish_id].choices[row.group_id] = choice
  }
}

data MealRow is Row { id: Id, name: Name, price_cents: Cents, is_hidden: Bool }

data CourseRow is Row {
  meal_id: Id,
  id: Id,
  name: Name,
  min_picks: PickCount,
  max_picks: PickCount,
  defaults: Ids,
}

data ServingRow is Row { meal_id: Id, course_id: Id, dish_id: Id, supplement_cents: Cents }

fn load_meals(reader: Reader, edit tx: Tx, edit catalog: Catalog) {
  for row in tx.all<MealRow>("select * from {reader.meals()} order by position") {
    catalog.meals[row.id] = Meal { name: row.name, price_cents: row.price_cents, courses: Map() }
    if row.is_hidden { catalog.hidden.add(:meal(row.id)) }
  }

  for row in tx.all<CourseRow>("select * from {reader.courses()} order by position") {
    choice = Choice { min: row.min_picks, max: row.max_picks, defaults: row.defaults }
    catalog.meals[row.meal_id].courses[row.id] = Course { name: row.name, choice, dishes: Map() }
  }

  for row in tx.all<ServingRow>("select * from {reader.course_dishes()} order by position") {
    serving = Serving { supplement_cents: row.supplement_cents }
    catalog.meals[row.meal_id].courses[row.course_id].dishes[row.dish_id] = serving
  }
}
