// Owners write the catalog. A PUT creates a thing or replaces its description, and never changes
// whether it's in stock or hidden by hand.
import error
import json { Json }
import sql { Row }
import server/db { Tx }
import server/http
import server/row
import server/verbs { Verbs }
import ./access { Cook, Owner }
import ./catalog { Catalog, Cents, Course, Dish, Group, Ingredient, Meal }
import ./changes { Changes }
import ./loading
import ./names { Id }
import ./recipes
import ./versions { check_if_match, check_if_none_match }

pub fn add_routes(edit router: http.Router<Text>) {
  router.query("GET /restaurants/:restaurant/catalog", show_catalog)
  router.change("PUT /restaurants/:restaurant/ingredients/:id", put_ingredient)
  router.change("DELETE /restaurants/:restaurant/ingredients/:id", delete_ingredient)
  router.change("POST /restaurants/:restaurant/ingredients/:id/merge", merge_ingredient)
  router.change("PUT /restaurants/:restaurant/groups/:id", put_group)
  router.change("DELETE /restaurants/:restaurant/groups/:id", delete_group)
  router.change("PUT /restaurants/:restaurant/dishes/:id", put_dish)
  router.change("PUT /restaurants/:restaurant/meals/:id", put_meal)
}

fn show_catalog(cook: Cook, edit tx: Tx) -> http.Response {
  version = versions.current(cook.reader(), edit tx)
  http.json(200, version.body).header("etag", version.tag)
}

// ## Checks

const max_ingredients = 1000
const max_groups = 100
const max_dishes = 500
const max_meals = 100

// `others` counts the things of the same kind, apart from the one that's being written.
fn check_room(edit tx: Tx, others: sql.Statement<Int>, most: Int) {
  if row.required(tx.one<Int>(others)) >= most {
    fail error.conflict("A restaurant can have at most {most} of these.", code: "too_many")
  }
}

// Fails with 400 unless the `known` ids include all that the body names in `field`.
fn check_known(field: Str, named: [Id], known: [Id]) {
  if named.first_where(id => not known.has(id)) is some(id) {
    fail error.with_field(
      error.bad_request("There's no such thing.", code: "unknown"),
      "{field}.{id}",
    )
  }
}

fn check_ingredients(owner: Owner, edit tx: Tx, named: [Id]) {
  known = tx.all<Id>("select id from {owner.ingredients()} where id = any({named})")
  check_known("ingredients", named, known)
}

fn check_unused(edit tx: Tx, uses: sql.Statement<Int>) {
  if row.required(tx.one<Int>(uses)) > 0 {
    fail error.conflict("Something still uses it.", code: "in_use")
  }
}

// ## Ingredients

data RecipePart is Row { ingredient_id: Id, need: Int, part_id: Id, position: Int }

// A new one is in stock. One that's left with no recipe loses its batch.
fn put_ingredient(
  owner: Owner,
  edit tx: Tx,
  request: http.Request,
  id: Id,
  ingredient: Ingredient,
) {
  check_if_match(owner, edit tx, request)
  check_if_none_match(
    edit tx,
    request,
    "select count(*) from {owner.ingredients()} where id = {id}",
  )
  check_room(
    edit tx,
    "select count(*) from {owner.ingredients()} where id <> {id}",
    max_ingredients,
  )
  check_recipe(owner, edit tx, id, ingredient)

  tx.execute("""
    insert into {owner.ingredients()} (id, name) values ({id}, {ingredient.name})
    on conflict (id) do update
    set name = excluded.name, has_batch = ingredient.has_batch and {not ingredient.made_from.is_empty()}
    """)

  var parts = List<RecipePart>()
  for need, part_ids in ingredient.made_from {
    for position, part_id in part_ids {
      parts.push(RecipePart { ingredient_id: id, need, part_id, position })
    }
  }

  tx.execute("delete from {owner.recipe_parts()} where ingredient_id = {id}")
  _ = tx.insert_all(owner.recipe_parts(), parts)
}

// No other recipe can change before the commit, since admitting the owner locked the restaurant.
fn check_recipe(owner: Owner, edit tx: Tx, id: Id, ingredient: Ingredient) {
  if ingredient.made_from.is_empty() { return }

  var edited = Catalog {}
  loading.load_ingredients(owner.reader(), edit tx, edit edited)
  edited.ingredients[id] = ingredient
  check_known("made_from", ingredient.parts(), edited.ingredients.keys())
  check_not_circular(edited, id)
}

fn check_not_circular(edited: Catalog, id: Id) {
  if recipes.is_made_from_itself(edited.ingredients, id) {
    fail error.conflict("It would be made from itself.", code: "circular")
  }
}

// Dropping it from recipes would reveal what can't be made without it, so it has to be unused.
fn delete_ingredient(owner: Owner, edit tx: Tx, request: http.Request, id: Id) {
  check_if_match(owner, edit tx, request)
  check_unused(
    edit tx,
    "select count(*) from {owner.option_ingredients()} where ingredient_id = {id}",
  )
  check_unused(
    edit tx,
    "select count(*) from {owner.dish_ingredients()} where ingredient_id = {id}",
  )
  check_unused(edit tx, "select count(*) from {owner.recipe_parts()} where part_id = {id}")
  tx.must_change("delete from {owner.ingredients()} where id = {id}")
}

data Merge is Json { into: Id }

// The ingredient in the path is the duplicate. Its own recipe, stock mark and batch go with it.
fn merge_ingredient(
  owner: Owner,
  edit tx: Tx,
  request: http.Request,
  id: Id,
  merge: Merge,
) -> Changes {
  check_if_match(owner, edit tx, request)
  before = loading.load(owner.reader(), edit tx)
  if not before.ingredients.has(id) { fail error.not_found() }
  check_known("into", [merge.into], before.ingredients.keys())
  if merge.into == id { fail error.bad_request("It can't be merged into itself.") }

  copy_uses(owner, edit tx, id, merge.into)
  tx.execute("delete from {owner.option_ingredients()} where ingredient_id = {id}")
  tx.execute("delete from {owner.dish_ingredients()} where ingredient_id = {id}")
  tx.execute("delete from {owner.recipe_parts()} where part_id = {id}")
  tx.must_change("delete from {owner.ingredients()} where id = {id}")

  // Any new circle goes through the kept one. A refusal rolls back all of the above.
  after = loading.load(owner.reader(), edit tx)
  check_not_circular(after, merge.into)
  changes.between(before, after)
}

// Names the kept one wherever the duplicate is named. If it's there already, the earlier place
// wins.
fn copy_uses(owner: Owner, edit tx: Tx, duplicate: Id, kept: Id) {
  tx.execute("""
    insert into {owner.option_ingredients()} (group_id, option_id, ingredient_id, position)
    select group_id, option_id, {kept}, position
    from {owner.option_ingredients()} where ingredient_id = {duplicate}
    on conflict (group_id, option_id, ingredient_id) do update
    set position = least(option_ingredient.position, excluded.position)
    """)

  tx.execute("""
    insert into {owner.dish_ingredients()} (dish_id, ingredient_id, position)
    select dish_id, {kept}, position
    from {owner.dish_ingredients()} where ingredient_id = {duplicate}
    on conflict (dish_id, ingredient_id) do update
    set position = least(dish_ingredient.position, excluded.position)
    """)

  tx.execute("""
    insert into {owner.recipe_parts()} (ingredient_id, need, part_id, position)
    select ingredient_id, need, {kept}, position
    from {owner.recipe_parts()} where part_id = {duplicate}
    on conflict (ingredient_id, need, part_id) do update
    set position = least(recipe_part.position, excluded.position)
    """)
}

// ## Groups of options

data OptionIngredient is Row { group_id: Id, option_id: Id, ingredient_id: Id, position: Int }

fn put_group(owner: Owner, edit tx: Tx, request: http.Request, id: Id, group: Group) {
  check_if_match(owner, edit tx, request)
  check_if_none_match(edit tx, request, "select count(*) from {owner.groups()} where id = {id}")
  check_room(edit tx, "select count(*) from {owner.groups()} where id <> {id}", max_groups)
  check_ingredients(owner, edit tx, group.options.values().flat_map(option => option.ingredients))

  tx.execute("""
    insert into {owner.groups()} (id, name) values ({id}, {group.name})
    on conflict (id) do update set name = excluded.name
    """)

  // The options that stay are updated in place, so that a hidden one is still hidden.
  tx.execute(
    "delete from {owner.options()} where group_id = {id} and id <> all({group.options.keys()})"
  )
  var uses = List<OptionIngredient>()
  for position, option_id in group.options.keys() {
    option = group.options[option_id]
    tx.execute("""
      insert into {owner.options()} (group_id, id, position, name, price_cents)
      values ({id}, {option_id}, {position}, {option.name}, {option.price_cents})
      on conflict (group_id, id) do update
      set position = excluded.position, name = excluded.name, price_cents = excluded.price_cents
      """)

    for at, ingredient_id in option.ingredients {
      uses.push(OptionIngredient { group_id: id, option_id, ingredient_id, position: at })
    }
  }

  tx.execute("delete from {owner.option_ingredients()} where group_id = {id}")
  _ = tx.insert_all(owner.option_ingredients(), uses)
}

fn delete_group(owner: Owner, edit tx: Tx, request: http.Request, id: Id) {
  check_if_match(owner, edit tx, request)
  check_unused(edit tx, "select count(*) from {owner.dish_choices()} where group_id = {id}")
  tx.must_change("delete from {owner.groups()} where id = {id}")
}

// ## Dishes

data DishIngredient is Row { dish_id: Id, ingredient_id: Id, position: Int }

fn put_dish(owner: Owner, edit tx: Tx, request: http.Request, id: Id, dish: Dish) {
  check_if_match(owner, edit tx, request)
  check_if_none_match(edit tx, request, "select count(*) from {owner.dishes()} where id = {id}")
  check_room(edit tx, "select count(*) from {owner.dishes()} where id <> {id}", max_dishes)
  check_ingredients(owner, edit tx, dish.ingredients)
  groups = dish.choices.keys()
  check_known("choices", groups, tx.all<Id>("select id from {owner.groups()}"))
  for group, choice in dish.choices {
    // A default that this choice already has may stay, even if it has left its group.
    known = tx.all<Id>("""
      select id from {owner.options()} where group_id = {group}
      union all
      select unnest(defaults) from {owner.dish_choices()} where dish_id = {id} and group_id = {group}
      """)

    check_known("choices.{group}.defaults", choice.defaults, known)
  }

  tx.execute("""
    insert into {owner.dishes()} (id, name, price_cents) values ({id}, {dish.name}, {dish.price_cents})
    on conflict (id) do update set name = excluded.name, price_cents = excluded.price_cents
    """)

  uses = List.filled_by(dish.ingredients.size, at => DishIngredient {
    dish_id: id,
    ingredient_id: dish.ingredients[at],
    position: at,
  })

  tx.execute("delete from {owner.dish_ingredients()} where dish_id = {id}")
  _ = tx.insert_all(owner.dish_ingredients(), uses)

  tx.execute("delete from {owner.dish_choices()} where dish_id = {id}")
  for position, group in groups {
    choice = dish.choices[group]
    tx.execute("""
      insert into {owner.dish_choices()} (dish_id, group_id, position, min_picks, max_picks, defaults)
      values ({id}, {group}, {position}, {choice.min}, {choice.max}, {choice.defaults}::text[])
      """)
  }
}

// ## Set meals

data CourseDish is Row {
  meal_id: Id,
  course_id: Id,
  dish_id: Id,
  position: Int,
  supplement_cents: Cents,
}

fn put_meal(owner: Owner, edit tx: Tx, request: http.Request, id: Id, meal: Meal) {
  check_if_match(owner, edit tx, request)
  check_if_none_match(edit tx, request, "select count(*) from {owner.meals()} where id = {id}")
  check_room(edit tx, "select count(*) from {owner.meals()} where id <> {id}", max_meals)
  dishes = tx.all<Id>("select id from {owner.dishes()}")
  for key, course in meal.courses {
    // A dish that this course already lists may stay, even if it has been deleted.
    listed = tx.all<Id>(
      "select dish_id from {owner.course_dishes()} where meal_id = {id} and course_id = {key}"
    )

    added = course.dishes.keys().filter(dish => not listed.has(dish))
    check_known("courses.{key}.dishes", added, dishes)
    check_known("courses.{key}.choice.defaults", course.choice.defaults, course.dishes.keys())
  }

  tx.execute("""
    insert into {owner.meals()} (id, name, price_cents) values ({id}, {meal.name}, {meal.price_cents})
    on conflict (id) do update set name = excluded.name, price_cents = excluded.price_cents
    """)

  tx.execute("delete from {owner.courses()} where meal_id = {id}")
  var servings = List<CourseDish>()
  for position, key in meal.courses.keys() {
    Course { name, choice, dishes: offered } = meal.courses[key]
    tx.execute("""
      insert into {owner.courses()} (meal_id, id, position, name, min_picks, max_picks, defaults)
      values ({id}, {key}, {position}, {name}, {choice.min}, {choice.max}, {choice.defaults}::text[])
      """)

    for at, dish_id in offered.keys() {
      supplement_cents = offered[dish_id].supplement_cents
      servings.push(CourseDish {
        meal_id: id,
        course_id: key,
        dish_id,
        position: at,
        supplement_cents,
      })
    }
  }

  _ = tx.insert_all(owner.course_dishes(), servings)
}
