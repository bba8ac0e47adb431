// Prices a guest's order, or decides how it's refused. orders.stet defines the right answer.
import error
import json { Json }
import ./catalog { Catalog, Choice, Course }
import ./menu { Menu }
import ./names { Id }
import ./orders {
  CoursePicks, MealPicks, Picks, choice_price, course_price, dish_price, is_available, is_served,
  has_nothing_to_pick, is_valid_choice, is_valid_course, is_valid_dish, is_valid_meal, meal_price,
  option_in, options_price, picked, served, serving_price,
}
import ./recipes { are_usable }

pub data Quote is Json { total_cents: Int }

// `unavailable` also covers what's hidden or doesn't exist, since a guest mustn't tell those apart.
type Problem = unavailable | no_such_choice | too_few | too_many | picked_twice

// `at` is the id of the item or the choice that has the problem.
data Refusal { problem: Problem, at: Id }

fn unavailable(id: Id) -> Refusal { Refusal { problem: :unavailable, at: id } }

fn Refusal.as_error(self) -> error.Error {
  error.with_field(error.new(422, "That can't be ordered.", code: "{@problem}"), @at)
}

// ## What a guest is told

// The first of these that applies is the refusal, since a later one would show that the item
// exists:
// 1. The dish or the set meal is off the menu.
// 2. A dish that's picked for the set meal is off the menu.
// 3. Adding up the order finds a problem.
//
// Working out the menu takes far longer than adding up, so it's skipped for an order that shows by
// itself that 1 and 2 don't apply.

pub fn quote_dish(catalog: Catalog, id: Id, picks: Picks) -> Quote {
  claim succeeds == is_valid_dish(catalog, id, picks)
  claim if succeeds { result.total_cents == dish_price(catalog, id, picks) }

  total_cents = add_up_dish(catalog, id, picks) catch refusal {
    check_dishes_are_listed(Menu(catalog), [id])
    fail refusal.as_error()
  }

  Quote { total_cents }
}

pub fn quote_meal(catalog: Catalog, id: Id, picks: MealPicks) -> Quote {
  claim succeeds == is_valid_meal(catalog, id, picks)
  claim if succeeds { result.total_cents == meal_price(catalog, id, picks) }

  // An empty order adds up even if the meal has nothing to pick, which only the menu can tell.
  asks_menu_first = is_empty_order(catalog, id, picks)
  if asks_menu_first { check_meal_is_listed(catalog, id, picks) }

  total_cents = add_up_meal(catalog, id, picks) catch refusal {
    if not asks_menu_first { check_meal_is_listed(catalog, id, picks) }
    fail refusal.as_error()
  }

  Quote { total_cents }
}

// The meal has courses, and the order has no dish in any of them.
fn is_empty_order(catalog: Catalog, id: Id, picks: MealPicks) -> Bool {
  (catalog.meals.get(id)?.courses.size else 0) > 0 and picks.all((_, dishes) => dishes.is_empty())
}

fn check_meal_is_listed(catalog: Catalog, id: Id, picks: MealPicks) {
  claim if succeeds {
    catalog.meals.has(id) and not has_nothing_to_pick(catalog, catalog.meals[id])
  }

  claim if is_valid_meal(catalog, id, picks) and is_empty_order(catalog, id, picks) { succeeds }

  shown = Menu(catalog)
  if not shown.meals.has(id) { fail unavailable(id).as_error() }
  check_dishes_are_listed(shown, picks.values().flat_map(course => course.keys()))
}

fn check_dishes_are_listed(shown: Menu, ids: [Id]) {
  claim succeeds == every id in ids { shown.dishes.has(id) }

  if ids.first_where(id => not shown.dishes.has(id)) is some(id) { fail unavailable(id).as_error() }
}

// ## Adding up an order

// Each of these returns a price in cents, or fails with a Refusal for the first problem it finds.

fn add_up_dish(catalog: Catalog, id: Id, picks: Picks) -> Int {
  claim succeeds == is_valid_dish(catalog, id, picks)
  claim if succeeds { result == dish_price(catalog, id, picks) }

  options_cents = add_up_options(catalog, recipes.usable_ingredients(catalog), id, picks)
  catalog.dishes[id].price_cents + options_cents
}

// It doesn't ask whether the meal has anything to pick, though an order with a dish shows that.
fn add_up_meal(catalog: Catalog, id: Id, picks: MealPicks) -> Int {
  claim if is_valid_meal(catalog, id, picks) { succeeds }
  claim if succeeds {
    is_valid_meal(catalog, id, picks)
      or (is_empty_order(catalog, id, picks) and has_nothing_to_pick(catalog, catalog.meals[id]))
  }

  claim if succeeds { result == meal_price(catalog, id, picks) }

  meal = catalog.meals.get(id) else fail unavailable(id)
  if catalog.hidden.has(:meal(id)) { fail unavailable(id) }
  for key, _ in picks {
    if not meal.courses.has(key) { fail Refusal { problem: :no_such_choice, at: key } }
  }

  usable = recipes.usable_ingredients(catalog)
  nothing = CoursePicks()
  keys = meal.courses.keys()
  var cents = 0
  for at, key in keys {
    invariant cents == keys[..at].sum(done => course_price(catalog, meal, picks, done))
    invariant every done in keys[..at] {
      is_valid_course(catalog, meal.courses[done], served(picks, done))
    }

    cents += add_up_course(catalog, usable, key, meal.courses[key], picks.get(key) else nothing)
  }

  prove every key, dishes in picks {
    dishes.is_empty() or not has_nothing_to_pick(catalog, meal)
  } by {
    prove is_valid_course(catalog, meal.courses[key], dishes)
    prove dishes.is_empty() or is_served(catalog, meal.courses[key], dishes.keys()[0])
  }

  meal.price_cents + cents
}

fn add_up_course(
  catalog: Catalog,
  usable: Set<Id>,
  key: Id,
  course: Course,
  dishes: CoursePicks,
) -> Int {
  proved require are_usable(catalog, usable)
  claim succeeds == is_valid_course(catalog, course, dishes)
  claim if succeeds {
    result == dishes.keys().sum(id => serving_price(catalog, course, dishes, id))
  }

  check_count(key, course.choice, dishes.size)
  ids = dishes.keys()
  var cents = 0
  for at, id in ids {
    invariant cents == ids[..at].sum(done => serving_price(catalog, course, dishes, done))
    invariant every done in ids[..at] {
      course.dishes.has(done) and is_valid_dish(catalog, done, dishes[done])
    }

    serving = course.dishes.get(id) else fail unavailable(id)
    cents += serving.supplement_cents + add_up_options(catalog, usable, id, dishes[id])
  }

  cents
}

fn add_up_options(catalog: Catalog, usable: Set<Id>, id: Id, picks: Picks) -> Int {
  proved require are_usable(catalog, usable)
  claim succeeds == is_valid_dish(catalog, id, picks)
  claim if succeeds { result == options_price(catalog, id, picks) }

  dish = catalog.dishes.get(id) else fail unavailable(id)
  if not catalog.can_serve(:dish(id), dish.ingredients, usable) { fail unavailable(id) }

  for group, _ in picks {
    if not dish.choices.has(group) { fail Refusal { problem: :no_such_choice, at: group } }
  }

  groups = dish.choices.keys()
  var cents = 0
  for at, group in groups {
    invariant cents == groups[..at].sum(each => choice_price(catalog, each, picked(picks, each)))

    cents += add_up_choice(catalog, usable, group, dish.choices[group], picks.get(group) else [])
  }

  cents
}

fn add_up_choice(catalog: Catalog, usable: Set<Id>, group: Id, choice: Choice, ids: [Id]) -> Int {
  proved require are_usable(catalog, usable)
  claim succeeds == is_valid_choice(catalog, group, choice, ids)
  claim if succeeds { result == choice_price(catalog, group, ids) }

  check_count(group, choice, ids.size)
  if Set.of(ids).size != ids.size { fail Refusal { problem: :picked_twice, at: group } }

  var cents = 0
  for id in ids { cents += add_up_option(catalog, usable, group, id) }

  cents
}

fn add_up_option(catalog: Catalog, usable: Set<Id>, group: Id, id: Id) -> Int {
  proved require are_usable(catalog, usable)
  claim succeeds == is_available(catalog, group, id)
  claim if succeeds {
    result == (option_in(catalog, group, id)?.price_cents else 0)
  }

  if catalog.groups.get(group) is some(found)
      and found.options.get(id) is some(option)
      and catalog.can_serve(:option(group, id), option.ingredients, usable) {
    return option.price_cents
  }

  fail unavailable(id)
}

fn check_count(key: Id, choice: Choice, count: Size) {
  if count < choice.min { fail Refusal { problem: :too_few, at: key } }
  if count > choice.max { fail Refusal { problem: :too_many, at: key } }
}
