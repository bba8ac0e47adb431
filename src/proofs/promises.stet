part of promises

proof fn dish_order_survives(
  before: Catalog,
  after: Catalog,
  ingredient: Id,
  id: Id,
  picks: Picks,
) {
  require is_restock(before, after, ingredient), is_valid_dish(before, id, picks)
  claim is_valid_dish(after, id, picks)
  claim orders.options_price(after, id, picks) == orders.options_price(before, id, picks)

  recipes.restocking_keeps_usable(before, after, ingredient)
}

proof fn dish_survives(before: Catalog, after: Catalog, ingredient: Id, id: Id) {
  require is_restock(before, after, ingredient)
  claim if orders.has_valid_order(before, id) { orders.has_valid_order(after, id) }

  prove every picks: Picks {
    if is_valid_dish(before, id, picks) { is_valid_dish(after, id, picks) }
  } by {
    dish_order_survives(before, after, ingredient, id, picks)
  }
}

proof fn course_order_survives(
  before: Catalog,
  after: Catalog,
  ingredient: Id,
  course: catalog.Course,
  order: orders.CoursePicks,
) {
  require is_restock(before, after, ingredient), orders.is_valid_course(before, course, order)
  claim orders.is_valid_course(after, course, order)
  claim order.keys().sum(id => orders.serving_price(after, course, order, id))
    == order.keys().sum(id => orders.serving_price(before, course, order, id))

  prove every id, picks in order {
    is_valid_dish(after, id, picks)
      and orders.options_price(after, id, picks) == orders.options_price(before, id, picks)
  } by {
    dish_order_survives(before, after, ingredient, id, picks)
  }
}

proof fn meal_order_survives(
  before: Catalog,
  after: Catalog,
  ingredient: Id,
  id: Id,
  order: MealPicks,
) {
  require is_restock(before, after, ingredient), is_valid_meal(before, id, order)
  claim is_valid_meal(after, id, order)
  claim meal_price(after, id, order) == meal_price(before, id, order)

  meal = before.meals[id]
  prove not orders.is_sold_out(after, meal) by {
    prove every dish: Id {
      if orders.has_valid_order(before, dish) { orders.has_valid_order(after, dish) }
    } by {
      dish_survives(before, after, ingredient, dish)
    }
  }

  prove every key, course in meal.courses {
    orders.is_valid_course(after, course, orders.served(order, key))
      and orders.course_price(after, meal, order, key)
        == orders.course_price(before, meal, order, key)
  } by {
    course_order_survives(before, after, ingredient, course, orders.served(order, key))
  }
}

proof fn parts_are_usable(catalog: Catalog, found: Set<Id>, id: Id) {
  require recipes.are_usable(catalog, found)
  claim lacks_no_part(catalog, id) == recipes.can_supply(catalog, found, id)
}
