// Writes a restaurant's catalog to its tables. The handlers have already checked what they pass.
import sql { Row }
import server/db { Tx }
import ./access { Owner, Reader }
import ./catalog { Cents, Course, Dish, Group, Ingredient, Meal }
import ./changes { Changes }
import ./loading
import ./names { Id }

// Runs the statement, and returns what that did to the menu. Fails with 404 if it matches no row.
pub fn apply(reader: Reader, edit tx: Tx, statement: sql.Statement) -> Changes {
  before = loading.load(reader, edit tx)
  tx.must_change(statement)
  changes.between(before, loading.load(reader, edit tx))
}

// ## What a PUT writes

// None of these changes whether something is in stock or hidden by hand.

data RecipePart is Row { ingredient_id: Id, need: Int, part_id: Id, position: Int }

// A new one is in stock. One that's left with no recipe loses its batch.
pub fn save_ingredient(owner: Owner, edit tx: Tx, id: Id, ingredient: Ingredient) {
  tx.execute("""
    insert into {owner.ingredients()} (id, name) values ({id}, {ingredient.name})
    on conflict (id) do update
    set name = excluded.name, has_batch = ingredient.has_batch and {not ingredient.made_from.is_empty()}
    """)

  var parts = List<RecipePart>()
  for need, part_ids in ingredient.made_from {
    for position, part_id in part_ids {
      parts.push(RecipePart { ingredient_id: id, need, part_id, position })
    }
  }

  tx.execute("delete from {owner.recipe_parts()} where ingredient_id = {id}")
  _ = tx.insert_all(owner.recipe_parts(), parts)
}

data OptionIngredient is Row { group_id: Id, option_id: Id, ingredient_id: Id, position: Int }

pub fn save_group(owner: Owner, edit tx: Tx, id: Id, group: Group) {
  tx.execute("""
    insert into {owner.groups()} (id, name) values ({id}, {group.name})
    on conflict (id) do update set name = excluded.name
    """)

  // The options that stay are updated in place, so that a hidden one is still hidden.
  tx.execute(
    "delete from {owner.options()} where group_id = {id} and id <> all({group.options.keys()})"
  )
  var uses = List<OptionIngredient>()
  for position, option_id in group.options.keys() {
    option = group.options[option_id]
    tx.execute("""
      insert into {owner.options()} (group_id, id, position, name, price_cents)
      values ({id}, {option_id}, {position}, {option.name}, {option.price_cents})
      on conflict (group_id, id) do update
      set position = excluded.position, name = excluded.name, price_cents = excluded.price_cents
      """)

    for at, ingredient_id in option.ingredients {
      uses.push(OptionIngredient { group_id: id, option_id, ingredient_id, position: at })
    }
  }

  tx.execute("delete from {owner.option_ingredients()} where group_id = {id}")
  _ = tx.insert_all(owner.option_ingredients(), uses)
}

data DishIngredient is Row { dish_id: Id, ingredient_id: Id, position: Int }

pub fn save_dish(owner: Owner, edit tx: Tx, id: Id, dish: Dish) {
  tx.execute("""
    insert into {owner.dishes()} (id, name, price_cents) values ({id}, {dish.name}, {dish.price_cents})
    on conflict (id) do update set name = excluded.name, price_cents = excluded.price_cents
    """)

  uses = List.filled_by(dish.ingredients.size, at => DishIngredient {
    dish_id: id,
    ingredient_id: dish.ingredients[at],
    position: at,
  })

  tx.execute("delete from {owner.dish_ingredients()} where dish_id = {id}")
  _ = tx.insert_all(owner.dish_ingredients(), uses)

  tx.execute("delete from {owner.dish_choices()} where dish_id = {id}")
  for position, group in dish.choices.keys() {
    choice = dish.choices[group]
    tx.execute("""
      insert into {owner.dish_choices()} (dish_id, group_id, position, min_picks, max_picks, defaults)
      values ({id}, {group}, {position}, {choice.min}, {choice.max}, {choice.defaults}::text[])
      """)
  }
}

data CourseDish is Row {
  meal_id: Id,
  course_id: Id,
  dish_id: Id,
  position: Int,
  supplement_cents: Cents,
}

pub fn save_meal(owner: Owner, edit tx: Tx, id: Id, meal: Meal) {
  tx.execute("""
    insert into {owner.meals()} (id, name, price_cents) values ({id}, {meal.name}, {meal.price_cents})
    on conflict (id) do update set name = excluded.name, price_cents = excluded.price_cents
    """)

  tx.execute("delete from {owner.courses()} where meal_id = {id}")
  var servings = List<CourseDish>()
  for position, key in meal.courses.keys() {
    Course { name, choice, dishes: offered } = meal.courses[key]
    tx.execute("""
      insert into {owner.courses()} (meal_id, id, position, name, min_picks, max_picks, defaults)
      values ({id}, {key}, {position}, {name}, {choice.min}, {choice.max}, {choice.defaults}::text[])
      """)

    for at, dish_id in offered.keys() {
      supplement_cents = offered[dish_id].supplement_cents
      servings.push(CourseDish {
        meal_id: id,
        course_id: key,
        dish_id,
        position: at,
        supplement_cents,
      })
    }
  }

  _ = tx.insert_all(owner.course_dishes(), servings)
}
