part of promises

proof fn dish_order_survives(
  before: Catalog,
  after: Catalog,
  ingredient: Id,
  id: Id,
  picks: Picks,
) {
  require is_restock(before, after, ingredient), is_valid_dish(before, id, picks)
  claim is_valid_dish(after, id, picks)
  claim orders.options_price(after, id, picks) == orders.options_price(before, id, picks)

  recipes.restocking_keeps_usable(before, after, ingredient)
}

proof fn dish_survives(before: Catalog, after: Catalog, ingredient: Id, id: Id) {
  require is_restock(before, after, ingredient)
  claim if orders.has_valid_order(before, id) { orders.has_valid_order(after, id) }

  prove every picks: Picks {
    if is_valid_dish(before, id, picks) { is_valid_dish(after, id, picks) }
  } by {
    dish_order_survives(before, after, ingredient, id, picks)
  }
}

proof fn course_order_survives(
  before: Catalog,
  after: Catalog,
  ingredient: Id,
  course: catalog.Course,
  order: orders.CoursePicks,
) {
  require is_restock(before, after, ingredient), orders.is_valid_course(before, course, order)
  claim orders.is_valid_course(after, course, order)
  claim order.keys().sum(id => orders.serving_price(after, course, order, id))
    == order.keys().sum(id => orders.serving_price(before, course, order, id))

  prove every id, picks in order {
    is_valid_dish(after, id, picks)
      and orders.options_price(after, id, picks) == orders.options_price(before, id, picks)
  } by {
    dish_order_survives(before, after, ingredient, id, picks)
  }
}

proof fn meal_order_survives(
  before: Catalog,
  after: Catalog,
  ingredient: Id,
  id: Id,
  order: MealPicks,
) {
  require is_restock(before, after, ingredient), is_valid_meal(before, id, order)
  claim is_valid_meal(after, id, order)
  claim meal_price(after, id, order) == meal_price(before, id, order)

  meal = before.meals[id]
  prove not orders.has_nothing_to_pick(after, meal) by {
    prove every dish: Id {
      if orders.has_valid_order(before, dish) { orders.has_valid_order(after, dish) }
    } by {
      dish_survives(before, after, ingredient, dish)
    }
  }

  prove every key, course in meal.courses {
    orders.is_valid_course(after, course, orders.served(order, key))
      and orders.course_price(after, meal, order, key)
        == orders.course_price(before, meal, order, key)
  } by {
    course_order_survives(before, after, ingredient, course, orders.served(order, key))
  }
}

proof fn parts_are_usable(catalog: Catalog, usable: Set<Id>, id: Id) {
  require recipes.are_usable(catalog, usable)
  claim lacks_no_part(catalog, id) == recipes.can_supply(catalog, usable, id)
}

// If the order has no dish, then no course is required, so one dish alone makes a valid order too.
proof fn some_order_has_a_dish(catalog: Catalog, id: Id, order: MealPicks) {
  require is_valid_meal(catalog, id, order), catalog.meals[id].courses.size > 0
  claim can_have_a_dish(catalog, id)

  if any _, dishes in order { dishes.size > 0 } { return }
  meal = catalog.meals[id]
  prove every key, course in meal.courses { course.choice.min == 0 } by {
    prove orders.is_valid_course(catalog, course, orders.served(order, key))
  }

  prove every key: Id, dish: Id, picks: Picks {
    if meal.courses.get(key) is some(course)
        and course.choice.max > 0
        and course.dishes.has(dish)
        and is_valid_dish(catalog, dish, picks) {
      can_have_a_dish(catalog, id)
    }
  } by {
    one_dish_is_an_order(catalog, id, key, dish, picks)
  }
}

// This never runs. It's ordinary code because a spec function can't build a Map.
fn order_of(key: Id, dish: Id, take picks: Picks) -> MealPicks {
  claim never panics
  claim terminates
  claim every other: Id { result.has(other) == (other == key) }
  claim result.get(key) is some(dishes)
    and dishes.size == 1
    and every id, its in dishes { id == dish and identical(its, old picks) }

  var dishes = orders.CoursePicks(), order = MealPicks()
  dishes[dish] = picks
  order[key] = dishes
  order
}

proof fn one_dish_is_an_order(catalog: Catalog, id: Id, key: Id, dish: Id, picks: Picks) {
  require catalog.meals.has(id), not catalog.hidden.has(:meal(id))
  require every _, course in catalog.meals[id].courses { course.choice.min == 0 }
  require catalog.meals[id].courses.get(key) is some(course)
    and course.choice.max > 0
    and course.dishes.has(dish)
  require is_valid_dish(catalog, dish, picks)
  claim can_have_a_dish(catalog, id)

  order = order_of(key, dish, picks)
  prove orders.is_served(catalog, catalog.meals[id].courses[key], dish)
  prove is_valid_meal(catalog, id, order)
}
