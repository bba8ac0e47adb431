// The routes by which owners edit the catalog. Each handler lists what refuses it, in order, and
// saving.stet writes the rows. A PUT creates a thing or replaces its description.
import error
import json { Json }
import sql
import server/db { Tx }
import server/http
import server/row
import server/verbs { Verbs }
import ./access { Cook, Owner }
import ./catalog { Catalog, Dish, Group, Ingredient, Meal }
import ./changes { Changes }
import ./loading
import ./names { Id }
import ./recipes
import ./saving
import ./uses
import ./versions { check_if_match, check_if_none_match }

pub fn add_routes(edit router: http.Router<Text>) {
  router.query("GET /restaurants/:restaurant/catalog", show_catalog)
  router.change("PUT /restaurants/:restaurant/ingredients/:id", put_ingredient)
  router.change("DELETE /restaurants/:restaurant/ingredients/:id", delete_ingredient)
  router.change("POST /restaurants/:restaurant/ingredients/:id/merge", merge_ingredient)
  router.change("PUT /restaurants/:restaurant/groups/:id", put_group)
  router.change("DELETE /restaurants/:restaurant/groups/:id", delete_group)
  router.change("PUT /restaurants/:restaurant/dishes/:id", put_dish)
  router.change("DELETE /restaurants/:restaurant/dishes/:id", delete_dish)
  router.change("PUT /restaurants/:restaurant/meals/:id", put_meal)
  router.change("DELETE /restaurants/:restaurant/meals/:id", delete_meal)
}

fn show_catalog(cook: Cook, edit tx: Tx) -> http.Response {
  version = versions.current(cook.reader(), edit tx)
  http.json(200, version.body).header("etag", version.tag)
}

// ## Checks

const max_ingredients = 1000
const max_groups = 100
const max_dishes = 500
const max_meals = 100

// What every PUT checks before it looks into its body. `kind` is the table that it writes to, which
// may have at most `most` rows.
fn check_put<T: sql.Named>(
  owner: Owner,
  edit tx: Tx,
  request: http.Request,
  id: Id,
  kind: sql.Writable<T>,
  most: Int,
) {
  check_if_match(owner, edit tx, request)
  check_if_none_match(edit tx, request, "select count(*) from {kind} where id = {id}")
  if row.required(tx.one<Int>("select count(*) from {kind} where id <> {id}")) >= most {
    fail error.conflict("A restaurant can have at most {most} of these.", code: "too_many")
  }
}

// Fails with 400 unless the `known` ids include all that the body names in `field`.
fn check_known(field: Str, named: [Id], known: [Id]) {
  if named.first_where(id => not known.has(id)) is some(id) {
    fail error.with_field(
      error.bad_request("There's no such thing.", code: "unknown"),
      "{field}.{id}",
    )
  }
}

fn check_ingredients(owner: Owner, edit tx: Tx, named: [Id]) {
  known = tx.all<Id>("select id from {owner.ingredients()} where id = any({named})")
  check_known("ingredients", named, known)
}

fn check_unused(edit tx: Tx, count: sql.Statement<Int>) {
  if row.required(tx.one<Int>(count)) > 0 {
    fail error.conflict("Something still uses it.", code: "in_use")
  }
}

// ## Ingredients

fn put_ingredient(
  owner: Owner,
  edit tx: Tx,
  request: http.Request,
  id: Id,
  ingredient: Ingredient,
) {
  check_put(owner, edit tx, request, id, owner.ingredients(), max_ingredients)
  check_recipe(owner, edit tx, id, ingredient)
  saving.save_ingredient(owner, edit tx, id, ingredient)
}

// No other recipe can change before the commit, since admitting the owner locked the restaurant.
fn check_recipe(owner: Owner, edit tx: Tx, id: Id, ingredient: Ingredient) {
  if ingredient.made_from.is_empty() { return }

  var edited = Catalog {}
  loading.load_ingredients(owner.reader(), edit tx, edit edited)
  edited.ingredients[id] = ingredient
  check_known("made_from", ingredient.parts(), edited.ingredients.keys())
  check_not_circular(edited, id)
}

fn check_not_circular(edited: Catalog, id: Id) {
  if recipes.is_made_from_itself(edited.ingredients, id) {
    fail error.conflict("It would be made from itself.", code: "circular")
  }
}

// Dropping it from recipes would reveal what can't be made without it, so it has to be unused.
fn delete_ingredient(owner: Owner, edit tx: Tx, request: http.Request, id: Id) {
  check_if_match(owner, edit tx, request)
  for place in uses.Place.all { check_unused(edit tx, place.uses_of(owner, id).count) }
  tx.must_change("delete from {owner.ingredients()} where id = {id}")
}

data Merge is Json { into: Id }

// The ingredient in the path is the duplicate. Its own recipe, stock mark and batch go with it.
fn merge_ingredient(
  owner: Owner,
  edit tx: Tx,
  request: http.Request,
  id: Id,
  merge: Merge,
) -> Changes {
  check_if_match(owner, edit tx, request)
  before = loading.load(owner.reader(), edit tx)
  if not before.ingredients.has(id) { fail error.not_found() }
  check_known("into", [merge.into], before.ingredients.keys())
  if merge.into == id { fail error.bad_request("It can't be merged into itself.") }

  uses.replace(owner, edit tx, id, merge.into)
  tx.must_change("delete from {owner.ingredients()} where id = {id}")

  // Any new circle goes through the kept one. A refusal rolls back all of the above.
  after = loading.load(owner.reader(), edit tx)
  check_not_circular(after, merge.into)
  changes.between(before, after)
}

// ## Groups of options

fn put_group(owner: Owner, edit tx: Tx, request: http.Request, id: Id, group: Group) {
  check_put(owner, edit tx, request, id, owner.groups(), max_groups)
  check_ingredients(owner, edit tx, group.options.values().flat_map(option => option.ingredients))
  saving.save_group(owner, edit tx, id, group)
}

fn delete_group(owner: Owner, edit tx: Tx, request: http.Request, id: Id) {
  check_if_match(owner, edit tx, request)
  check_unused(edit tx, "select count(*) from {owner.dish_choices()} where group_id = {id}")
  tx.must_change("delete from {owner.groups()} where id = {id}")
}

// ## Dishes

fn put_dish(owner: Owner, edit tx: Tx, request: http.Request, id: Id, dish: Dish) {
  check_put(owner, edit tx, request, id, owner.dishes(), max_dishes)
  check_ingredients(owner, edit tx, dish.ingredients)
  check_choices(owner, edit tx, id, dish)
  saving.save_dish(owner, edit tx, id, dish)
}

fn check_choices(owner: Owner, edit tx: Tx, id: Id, dish: Dish) {
  check_known("choices", dish.choices.keys(), tx.all<Id>("select id from {owner.groups()}"))
  for group, choice in dish.choices {
    // A default that this choice already has may stay, even if it has left its group.
    known = tx.all<Id>("""
      select id from {owner.options()} where group_id = {group}
      union all
      select unnest(defaults) from {owner.dish_choices()} where dish_id = {id} and group_id = {group}
      """)

    check_known("choices.{group}.defaults", choice.defaults, known)
  }
}

fn delete_dish(owner: Owner, edit tx: Tx, request: http.Request, id: Id) -> Changes {
  check_if_match(owner, edit tx, request)
  saving.apply(owner.reader(), edit tx, "delete from {owner.dishes()} where id = {id}")
}

// ## Set meals

fn put_meal(owner: Owner, edit tx: Tx, request: http.Request, id: Id, meal: Meal) {
  check_put(owner, edit tx, request, id, owner.meals(), max_meals)
  check_courses(owner, edit tx, id, meal)
  saving.save_meal(owner, edit tx, id, meal)
}

fn check_courses(owner: Owner, edit tx: Tx, id: Id, meal: Meal) {
  dishes = tx.all<Id>("select id from {owner.dishes()}")
  for key, course in meal.courses {
    // A dish that this course already lists may stay, even if it has been deleted.
    listed = tx.all<Id>(
      "select dish_id from {owner.course_dishes()} where meal_id = {id} and course_id = {key}"
    )

    added = course.dishes.keys().filter(dish => not listed.has(dish))
    check_known("courses.{key}.dishes", added, dishes)
    check_known("courses.{key}.choice.defaults", course.choice.defaults, course.dishes.keys())
  }
}

fn delete_meal(owner: Owner, edit tx: Tx, request: http.Request, id: Id) -> Changes {
  check_if_match(owner, edit tx, request)
  saving.apply(owner.reader(), edit tx, "delete from {owner.meals()} where id = {id}")
}
