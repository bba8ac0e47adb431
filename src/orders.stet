// What a valid order is, and what it costs. The claims about the menu and about quotes are stated
// in these terms, so the spec functions read the catalog alone, and call none of the code that they
// judge.
import ./catalog { Catalog, Choice, Course, Meal, Option }
import ./names { Id }
import ./recipes { is_usable }

// The options that a guest picked for a dish, by group. A group that's left out has no picks.
pub type Picks = Map<Id, List<Id>>

// The dishes that a guest picked for one course of a set meal, each with its options.
pub type CoursePicks = Map<Id, Picks>

// By course. A course that's left out has no dishes.
pub type MealPicks = Map<Id, CoursePicks>

// ## The rules

pub spec fn picked(picks: Picks, key: Id) -> [Id] { picks.get(key) else [] }

pub spec fn option_in(catalog: Catalog, group: Id, id: Id) -> Option? {
  (try catalog.groups.get(group)).options.get(id)
}

pub spec fn is_available(catalog: Catalog, group: Id, id: Id) -> Bool {
  option = option_in(catalog, group, id) else return false
  not catalog.hidden.has(:option(group, id))
    and every ingredient in option.ingredients { is_usable(catalog, ingredient) }
}

pub spec fn is_valid_choice(catalog: Catalog, group: Id, choice: Choice, ids: [Id]) -> Bool {
  choice.min <= ids.size <= choice.max
    and ids.all_distinct(id => id)
    and every id in ids { is_available(catalog, group, id) }
}

pub spec fn is_valid_dish(catalog: Catalog, id: Id, picks: Picks) -> Bool {
  dish = catalog.dishes.get(id) else return false
  not catalog.hidden.has(:dish(id))
    and (every ingredient in dish.ingredients { is_usable(catalog, ingredient) })
    and (every group, _ in picks { dish.choices.has(group) })
    and every group, choice in dish.choices {
      is_valid_choice(catalog, group, choice, picked(picks, group))
    }
}

pub spec fn choice_price(catalog: Catalog, group: Id, ids: [Id]) -> Int {
  ids.sum(id => option_in(catalog, group, id)?.price_cents else 0)
}

pub spec fn options_price(catalog: Catalog, id: Id, picks: Picks) -> Int {
  dish = catalog.dishes.get(id) else return 0
  dish.choices.keys().sum(group => choice_price(catalog, group, picked(picks, group)))
}

pub spec fn dish_price(catalog: Catalog, id: Id, picks: Picks) -> Int {
  (catalog.dishes.get(id)?.price_cents else 0) + options_price(catalog, id, picks)
}

pub spec fn served(picks: MealPicks, course: Id) -> CoursePicks { picks.get(course) else Map() }

pub spec fn is_valid_course(catalog: Catalog, course: Course, dishes: CoursePicks) -> Bool {
  course.choice.min <= dishes.size <= course.choice.max
    and every id, picks in dishes { course.dishes.has(id) and is_valid_dish(catalog, id, picks) }
}

pub spec fn is_valid_meal(catalog: Catalog, id: Id, picks: MealPicks) -> Bool {
  meal = catalog.meals.get(id) else return false
  not catalog.hidden.has(:meal(id))
    and not has_nothing_to_pick(catalog, meal)
    and (every key, _ in picks { meal.courses.has(key) })
    and every key, course in meal.courses { is_valid_course(catalog, course, served(picks, key)) }
}

// It has courses, and none of them both allows a pick and has a dish that can be ordered. This is
// the rule. `menu.has_nothing_to_pick_among` is the code that's proved to agree with it, and
// `reasons.is_optional_with_nothing_to_pick` is the case of it that staff get as `no_dishes_left`.
pub spec fn has_nothing_to_pick(catalog: Catalog, meal: Meal) -> Bool {
  meal.courses.size > 0 and every _, course in meal.courses {
    course.choice.max == 0 or every dish: Id { not is_served(catalog, course, dish) }
  }
}

pub spec fn serving_price(catalog: Catalog, course: Course, dishes: CoursePicks, id: Id) -> Int {
  picks = dishes.get(id) else return 0
  (course.dishes.get(id)?.supplement_cents else 0) + options_price(catalog, id, picks)
}

pub spec fn course_price(catalog: Catalog, meal: Meal, picks: MealPicks, key: Id) -> Int {
  course = meal.courses.get(key) else return 0
  dishes = served(picks, key)
  dishes.keys().sum(id => serving_price(catalog, course, dishes, id))
}

pub spec fn meal_price(catalog: Catalog, id: Id, picks: MealPicks) -> Int {
  meal = catalog.meals.get(id) else return 0
  meal.price_cents + meal.courses.keys().sum(key => course_price(catalog, meal, picks, key))
}

pub spec fn has_valid_order(catalog: Catalog, dish: Id) -> Bool {
  any picks: Picks { is_valid_dish(catalog, dish, picks) }
}

pub spec fn is_served(catalog: Catalog, course: Course, dish: Id) -> Bool {
  course.dishes.has(dish) and has_valid_order(catalog, dish)
}

// ## The rules for defaults

// The most that are ticked: as many as the owner ticked, or as the choice requires.
pub spec fn ticks_wanted(choice: Choice) -> Int { max(choice.defaults.size, choice.min) }

pub spec fn option_price(catalog: Catalog, group: Id, id: Id) -> Int {
  option_in(catalog, group, id)?.price_cents else 0
}

// Each of the owner's defaults is ticked just if it's available. If the guest could untick any, the
// ticks cost no more than the owner's would have. A spare is only passed over for ones that are no
// dearer, and because there are enough or it would cost too much.
pub spec fn are_default_options(catalog: Catalog, group: Id, choice: Choice, ids: [Id]) -> Bool {
  saving = choice_price(catalog, group, choice.defaults) - choice_price(catalog, group, ids)
  (every id in choice.defaults { ids.has(id) == is_available(catalog, group, id) })
    and ids.size <= ticks_wanted(choice)
    and (ids.size <= choice.min or saving >= 0)
    and every spare: Id {
      if is_available(catalog, group, spare) and not ids.has(spare) {
        (ids.size == ticks_wanted(choice) or option_price(catalog, group, spare) > saving)
          and every id in ids {
            choice.defaults.has(id)
              or option_price(catalog, group, id) <= option_price(catalog, group, spare)
          }
      }
    }
}

// The same for a course's dishes.
pub spec fn are_default_dishes(catalog: Catalog, course: Course, ids: [Id]) -> Bool {
  any least: Map<Id, Size> {
    are_least_added(catalog, course, least) and are_defaults_among(course, least, ids)
  }
}

pub spec fn are_defaults_among(course: Course, least: Map<Id, Size>, ids: [Id]) -> Bool {
  choice = course.choice
  saving = dishes_worth(course, least, choice.defaults) - dishes_worth(course, least, ids)
  (every id in choice.defaults { ids.has(id) == least.has(id) })
    and ids.size <= ticks_wanted(choice)
    and (ids.size <= choice.min or saving >= 0)
    and every spare, cents in least {
      ids.has(spare)
        or ((ids.size == ticks_wanted(choice) or cents > saving)
          and every id in ids { choice.defaults.has(id) or (least.get(id) else 0) <= cents })
    }
}

// A dish that can't be ordered counts at its supplement alone.
pub spec fn dishes_worth(course: Course, least: Map<Id, Size>, ids: [Id]) -> Int {
  ids.sum(id => if least.get(id) is some(cents) { cents } else { supplement(course, id) })
}

// Just the course's dishes that can be ordered, each with the least that it can add to the bill.
pub spec fn are_least_added(catalog: Catalog, course: Course, least: Map<Id, Size>) -> Bool {
  (every id: Id { least.has(id) == is_served(catalog, course, id) })
    and every id, cents in least { is_least_added(catalog, course, id, cents) }
}

pub spec fn is_least_added(catalog: Catalog, course: Course, dish: Id, cents: Int) -> Bool {
  (any picks: Picks {
    is_valid_dish(catalog, dish, picks) and added_price(catalog, course, dish, picks) == cents
  })
    and every picks: Picks {
      if is_valid_dish(catalog, dish, picks) { cents <= added_price(catalog, course, dish, picks) }
    }
}

pub spec fn added_price(catalog: Catalog, course: Course, dish: Id, picks: Picks) -> Int {
  supplement(course, dish) + options_price(catalog, dish, picks)
}

pub spec fn supplement(course: Course, dish: Id) -> Int {
  course.dishes.get(dish)?.supplement_cents else 0
}
