part of menu

// ## Choices in terms of offers

spec fn offers_at(offers: Map<Id, Offers>, key: Id) -> Offers { offers.get(key) else Offers() }

spec fn cost_at(offers: Map<Id, Offers>, key: Id, ids: [Id]) -> Int {
  cost(offers_at(offers, key), ids)
}

spec fn fits(offers: Map<Id, Offers>, key: Id, choice: Choice, ids: [Id]) -> Bool {
  choice.min <= ids.size <= choice.max and are_offered(offers_at(offers, key), ids)
}

spec fn is_cheapest(offers: Map<Id, Offers>, key: Id, choice: Choice, ids: [Id]) -> Bool {
  fits(offers, key, choice, ids) and every other: List<Id> {
    if fits(offers, key, choice, other) { cost_at(offers, key, ids) <= cost_at(offers, key, other) }
  }
}

spec fn budget_at(budgets: Budgets, key: Id) -> Int { budgets.get(key) else 0 }

spec fn keeps_defaults(
  offers: Map<Id, Offers>,
  budgets: Budgets,
  key: Id,
  choice: Choice,
  ids: [Id],
) -> Bool {
  picking.tops_up(offers_at(offers, key), choice.defaults, choice.min, budget_at(budgets, key), ids)
}

spec fn are_ticked(
  choices: Map<Id, Choice>,
  offers: Map<Id, Offers>,
  budgets: Budgets,
  listing: Listing,
) -> Bool {
  every key, choice in choices {
    fits(offers, key, choice, picked(listing.defaults, key))
      and keeps_defaults(offers, budgets, key, choice, picked(listing.defaults, key))
  }
}

spec fn is_filled(
  price_cents: Int,
  choices: Map<Id, Choice>,
  offers: Map<Id, Offers>,
  filled: Listing?,
) -> Bool {
  listing = filled else return any key, choice in choices {
    every ids: List<Id> { not fits(offers, key, choice, ids) }
  }

  (every key, _ in listing.cheapest { choices.has(key) })
    and (every key, _ in listing.defaults { choices.has(key) })
    and (every key, choice in choices {
      is_cheapest(offers, key, choice, picked(listing.cheapest, key))
        and fits(offers, key, choice, picked(listing.defaults, key))
    })
    and listing.choices_cents
      == choices.keys().sum(key => cost_at(offers, key, picked(listing.cheapest, key)))
    and listing.from_cents == price_cents + listing.choices_cents
}

// ## Dishes

proof fn offers_match_options(
  catalog: Catalog,
  options: Map<Id, Offers>,
  group: Id,
  choice: Choice,
  ids: [Id],
) {
  require are_options_right(catalog, options)
  claim fits(options, group, choice, ids) == orders.is_valid_choice(catalog, group, choice, ids)
  claim if fits(options, group, choice, ids) {
    cost_at(options, group, ids) == orders.choice_price(catalog, group, ids)
  }
}

proof fn dish_follows_from_fill(
  catalog: Catalog,
  options: Map<Id, Offers>,
  id: Id,
  filled: Listing?,
) {
  require are_options_right(catalog, options), catalog.dishes.has(id)
  require not catalog.hidden.has(:dish(id))
  require every ingredient in catalog.dishes[id].ingredients { is_usable(catalog, ingredient) }
  require is_filled(catalog.dishes[id].price_cents, catalog.dishes[id].choices, options, filled)
  claim if filled is some(listing) { can_order_dish(catalog, id, listing) }
  claim is_lowest_for_dish(catalog, id, filled)

  choices = catalog.dishes[id].choices
  if filled is some(listing) {
    prove every group, choice in choices {
      orders.is_valid_choice(catalog, group, choice, picked(listing.cheapest, group))
        and orders.is_valid_choice(catalog, group, choice, picked(listing.defaults, group))
        and cost_at(options, group, picked(listing.cheapest, group))
          == orders.choice_price(catalog, group, picked(listing.cheapest, group))
    } by {
      offers_match_options(catalog, options, group, choice, picked(listing.cheapest, group))
      offers_match_options(catalog, options, group, choice, picked(listing.defaults, group))
    }
  }

  prove every picks: Picks {
    if is_valid_dish(catalog, id, picks) {
      filled is some(listing) and listing.choices_cents <= options_price(catalog, id, picks)
    }
  } by {
    prove every group, choice in choices {
      fits(options, group, choice, picked(picks, group))
        and cost_at(options, group, picked(picks, group))
          == orders.choice_price(catalog, group, picked(picks, group))
    } by {
      offers_match_options(catalog, options, group, choice, picked(picks, group))
    }
  }
}

spec fn missing_options_price(
  catalog: Catalog,
  options: Map<Id, Offers>,
  group: Id,
  choice: Choice,
) -> Int {
  choice.defaults.sum(id => if offers_at(options, group).has(id) {
    0
  } else {
    orders.option_price(catalog, group, id)
  })
}

spec fn are_choice_budgets(
  catalog: Catalog,
  options: Map<Id, Offers>,
  dish: Dish,
  budgets: Budgets,
) -> Bool {
  every group, choice in dish.choices {
    budget_at(budgets, group) == missing_options_price(catalog, options, group, choice)
  }
}

proof fn defaults_match_options(
  catalog: Catalog,
  options: Map<Id, Offers>,
  budgets: Budgets,
  group: Id,
  choice: Choice,
  ids: [Id],
) {
  require are_options_right(catalog, options)
  require budget_at(budgets, group) == missing_options_price(catalog, options, group, choice)
  require fits(options, group, choice, ids), keeps_defaults(options, budgets, group, choice, ids)
  claim orders.are_default_options(catalog, group, choice, ids)

  offers_match_options(catalog, options, group, choice, ids)
  prove orders.choice_price(catalog, group, choice.defaults)
    == budget_at(budgets, group) + cost_at(options, group, choice.defaults)
}

proof fn dish_keeps_defaults(
  catalog: Catalog,
  options: Map<Id, Offers>,
  budgets: Budgets,
  id: Id,
  listing: Listing,
) {
  require are_options_right(catalog, options), catalog.dishes.has(id)
  require are_choice_budgets(catalog, options, catalog.dishes[id], budgets)
  require are_ticked(catalog.dishes[id].choices, options, budgets, listing)
  claim keeps_dish_defaults(catalog, id, listing)

  prove every group, choice in catalog.dishes[id].choices {
    orders.are_default_options(catalog, group, choice, picked(listing.defaults, group))
  } by {
    defaults_match_options(
      catalog,
      options,
      budgets,
      group,
      choice,
      picked(listing.defaults, group),
    )
  }
}

// ## Set meals

proof fn offered_if_served(
  catalog: Catalog,
  dishes: Map<Id, Listing>,
  course: Course,
  offers: Offers,
) {
  require are_dishes_right(catalog, dishes), is_course_right(course, dishes, offers)
  claim every id: Id { offers.has(id) == orders.is_served(catalog, course, id) }
}

proof fn offer_is_least_added(
  catalog: Catalog,
  dishes: Map<Id, Listing>,
  course: Course,
  offers: Offers,
  id: Id,
) {
  require are_dishes_right(catalog, dishes), is_course_right(course, dishes, offers), offers.has(id)
  claim orders.is_least_added(catalog, course, id, offers[id])

  prove orders.added_price(catalog, course, id, dishes[id].cheapest) == offers[id]
  prove is_lowest_for_dish(catalog, id, dishes.get(id))
}

spec fn missing_supplements(course: Course, dishes: Map<Id, Listing>) -> Int {
  course.choice.defaults.sum(id => if dishes.has(id) { 0 } else { orders.supplement(course, id) })
}

spec fn are_course_budgets(meal: Meal, dishes: Map<Id, Listing>, budgets: Budgets) -> Bool {
  every key, course in meal.courses {
    budget_at(budgets, key) == missing_supplements(course, dishes)
  }
}

proof fn defaults_match_dishes(
  catalog: Catalog,
  dishes: Map<Id, Listing>,
  course: Course,
  offers: Offers,
  ids: [Id],
) {
  require are_dishes_right(catalog, dishes), is_course_right(course, dishes, offers)
  require are_offered(offers, ids)
  require picking.tops_up(
    offers,
    course.choice.defaults,
    course.choice.min,
    missing_supplements(course, dishes),
    ids,
  )
  claim orders.are_default_dishes(catalog, course, ids)

  offered_if_served(catalog, dishes, course, offers)
  prove every id, cents in offers { orders.is_least_added(catalog, course, id, cents) } by {
    offer_is_least_added(catalog, dishes, course, offers, id)
  }

  // The offers are the `least` that the rule asks for.
  prove orders.are_least_added(catalog, course, offers)
  prove orders.dishes_worth(course, offers, ids) == cost(offers, ids)
  prove orders.dishes_worth(course, offers, course.choice.defaults)
    == missing_supplements(course, dishes) + cost(offers, course.choice.defaults)
}

proof fn meal_keeps_defaults(
  catalog: Catalog,
  dishes: Map<Id, Listing>,
  id: Id,
  choices: Map<Id, Choice>,
  courses: Map<Id, Offers>,
  budgets: Budgets,
  listing: Listing,
) {
  require are_dishes_right(catalog, dishes), catalog.meals.has(id)
  require are_courses_right(catalog.meals[id], dishes, choices, courses)
  require are_course_budgets(catalog.meals[id], dishes, budgets)
  require are_ticked(choices, courses, budgets, listing)
  claim keeps_meal_defaults(catalog, id, listing)
  claim are_courses_served(catalog, id, courses)

  prove every key, course in catalog.meals[id].courses {
    is_course_served(catalog, course, courses[key])
      and are_offered(courses[key], picked(listing.defaults, key))
      and orders.are_default_dishes(catalog, course, picked(listing.defaults, key))
  } by {
    offered_if_served(catalog, dishes, course, courses[key])
    defaults_match_dishes(catalog, dishes, course, courses[key], picked(listing.defaults, key))
  }
}

spec fn is_course_right(course: Course, dishes: Map<Id, Listing>, offers: Offers) -> Bool {
  (every id: Id { offers.has(id) == (course.dishes.has(id) and dishes.has(id)) })
    and offers.size == dishes_left(course, dishes)
    and every id, cents in offers {
      cents == course.dishes[id].supplement_cents + dishes[id].choices_cents
    }
}

spec fn are_courses_right(
  meal: Meal,
  dishes: Map<Id, Listing>,
  choices: Map<Id, Choice>,
  courses: Map<Id, Offers>,
) -> Bool {
  choices.keys() == meal.courses.keys() and every key, course in meal.courses {
    choices.get(key) == some(course.choice)
      and courses.get(key) is some(offers)
      and is_course_right(course, dishes, offers)
  }
}

// A valid course only has dishes that are on offer, and costs at least what they're offered for.
proof fn course_is_offered(
  catalog: Catalog,
  dishes: Map<Id, Listing>,
  course: Course,
  offers: Offers,
  order: CoursePicks,
) {
  require are_dishes_right(catalog, dishes), is_course_right(course, dishes, offers)
  require orders.is_valid_course(catalog, course, order)
  claim are_offered(offers, order.keys())
  claim cost(offers, order.keys())
    <= order.keys().sum(id => orders.serving_price(catalog, course, order, id))

  prove every id, picks in order {
    dishes.get(id) is some(dish) and dish.choices_cents <= options_price(catalog, id, picks)
  } by {
    prove is_lowest_for_dish(catalog, id, dishes.get(id))
  }

  sum_le(
    order.keys(),
    id => offers.get(id) else 0,
    id => orders.serving_price(catalog, course, order, id),
  )
}

// Dishes that are on offer make a valid course, and with their cheapest options it costs just that.
proof fn offers_make_a_course(
  catalog: Catalog,
  dishes: Map<Id, Listing>,
  course: Course,
  offers: Offers,
  ids: [Id],
  order: CoursePicks,
  preset: Preset,
) {
  require are_dishes_right(catalog, dishes), is_course_right(course, dishes, offers)
  require are_offered(offers, ids), course.choice.min <= ids.size <= course.choice.max
  require spells_out_course(order, dishes, ids, preset)
  claim orders.is_valid_course(catalog, course, order)
  claim if preset is :cheapest {
    cost(offers, ids) == order.keys().sum(id => orders.serving_price(catalog, course, order, id))
  } by {
    sum_same(
      ids,
      id => offers.get(id) else 0,
      id => orders.serving_price(catalog, course, order, id),
    )
  }
}

proof fn meal_is_lowest(
  catalog: Catalog,
  dishes: Map<Id, Listing>,
  id: Id,
  choices: Map<Id, Choice>,
  courses: Map<Id, Offers>,
  filled: Listing?,
) {
  require are_dishes_right(catalog, dishes), catalog.meals.has(id)
  require are_courses_right(catalog.meals[id], dishes, choices, courses)
  require is_filled(catalog.meals[id].price_cents, choices, courses, filled)
  claim every order: MealPicks {
    if is_valid_meal(catalog, id, order) {
      filled is some(listing) and listing.from_cents <= meal_price(catalog, id, order)
    }
  } by {
    order_costs_at_least(catalog, dishes, id, choices, courses, filled, order)
  }
}

proof fn order_costs_at_least(
  catalog: Catalog,
  dishes: Map<Id, Listing>,
  id: Id,
  choices: Map<Id, Choice>,
  courses: Map<Id, Offers>,
  filled: Listing?,
  order: MealPicks,
) {
  require are_dishes_right(catalog, dishes), catalog.meals.has(id)
  require are_courses_right(catalog.meals[id], dishes, choices, courses)
  require is_filled(catalog.meals[id].price_cents, choices, courses, filled)
  require is_valid_meal(catalog, id, order)
  claim filled is some(listing) and listing.from_cents <= meal_price(catalog, id, order)

  meal = catalog.meals[id]
  prove every key, course in meal.courses {
    fits(courses, key, course.choice, served(order, key).keys())
      and cost_at(courses, key, served(order, key).keys())
        <= orders.course_price(catalog, meal, order, key)
  } by {
    course_is_offered(catalog, dishes, course, courses[key], served(order, key))
  }

  prove every key, choice in choices { fits(courses, key, choice, served(order, key).keys()) }
  if filled is some(listing) {
    sum_le(
      choices.keys(),
      key => cost_at(courses, key, picked(listing.cheapest, key)),
      key => orders.course_price(catalog, meal, order, key),
    )
  }
}

proof fn meal_can_be_ordered(
  catalog: Catalog,
  dishes: Map<Id, Listing>,
  id: Id,
  choices: Map<Id, Choice>,
  courses: Map<Id, Offers>,
  listing: Listing,
) {
  require are_dishes_right(catalog, dishes),
    catalog.meals.has(id),
    not catalog.hidden.has(:meal(id)),
    not has_nothing_to_pick(catalog, catalog.meals[id])
  require are_courses_right(catalog.meals[id], dishes, choices, courses)
  require is_filled(catalog.meals[id].price_cents, choices, courses, listing)
  claim can_order_meal(catalog, dishes, id, listing)

  prove are_listed(dishes, listing.cheapest)
  prove are_listed(dishes, listing.defaults)
  prove every order: MealPicks {
    if spells_out(order, dishes, listing.cheapest, :cheapest) {
      is_valid_meal(catalog, id, order) and meal_price(catalog, id, order) == listing.from_cents
    }
  } by {
    preset_is_valid(catalog, dishes, id, choices, courses, listing, order, :cheapest)
  }

  prove every order: MealPicks {
    if spells_out(order, dishes, listing.defaults, :defaults) { is_valid_meal(catalog, id, order) }
  } by {
    preset_is_valid(catalog, dishes, id, choices, courses, listing, order, :defaults)
  }
}

proof fn preset_is_valid(
  catalog: Catalog,
  dishes: Map<Id, Listing>,
  id: Id,
  choices: Map<Id, Choice>,
  courses: Map<Id, Offers>,
  listing: Listing,
  order: MealPicks,
  preset: Preset,
) {
  require are_dishes_right(catalog, dishes),
    catalog.meals.has(id),
    not catalog.hidden.has(:meal(id)),
    not has_nothing_to_pick(catalog, catalog.meals[id])
  require are_courses_right(catalog.meals[id], dishes, choices, courses)
  require is_filled(catalog.meals[id].price_cents, choices, courses, listing)
  require spells_out(order, dishes, listing.picks(preset), preset)
  claim is_valid_meal(catalog, id, order)
  claim if preset is :cheapest { meal_price(catalog, id, order) == listing.from_cents }

  meal = catalog.meals[id]
  picks = listing.picks(preset)
  prove every key: Id { choices.has(key) == meal.courses.has(key) } by {
    prove choices.keys().has(key) == choices.has(key)
    prove meal.courses.keys().has(key) == meal.courses.has(key)
  }

  prove every key, _ in order { meal.courses.has(key) } by {
    prove picks.has(key)    // The order has just the listing's courses,
    prove choices.has(key)  // and those are among the meal's.
  }

  prove every key, course in meal.courses {
    orders.is_valid_course(catalog, course, served(order, key))
      and (preset is :defaults
        or cost_at(courses, key, picked(picks, key))
          == orders.course_price(catalog, meal, order, key))
  } by {
    offers_make_a_course(
      catalog,
      dishes,
      course,
      courses[key],
      picked(picks, key),
      served(order, key),
      preset,
    )
  }
}
