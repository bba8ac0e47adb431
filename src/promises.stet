// What guests and staff rely on, proved for every catalog. Nothing here runs.
import ./catalog { Catalog, is_restock }
import ./menu { Menu }
import ./names { Id }
import ./orders { MealPicks, Picks, dish_price, is_valid_dish, is_valid_meal, meal_price }
import ./quotes
import ./recipes { Ingredients, has_part, is_circle, is_usable, needs_of }

part proofs/promises

// ## The menu has just what can be ordered, at its lowest price

pub proof fn a_listed_dish_sells_at_its_starting_price(catalog: Catalog, id: Id) {
  claim if Menu(catalog) returns shown and shown.dishes.get(id) is some(listing) {
    is_valid_dish(catalog, id, listing.cheapest)
      and dish_price(catalog, id, listing.cheapest) == listing.from_cents
      and is_valid_dish(catalog, id, listing.defaults)
  }
}

pub proof fn no_dish_sells_unlisted_or_for_less(catalog: Catalog, id: Id, picks: Picks) {
  claim if Menu(catalog) returns shown and is_valid_dish(catalog, id, picks) {
    shown.dishes.get(id) is some(listing) and listing.from_cents <= dish_price(catalog, id, picks)
  }
}

pub proof fn a_listed_meal_sells_at_its_starting_price(catalog: Catalog, id: Id) {
  claim if Menu(catalog) returns shown
      and shown.meals.get(id) is some(meal)
      and shown.meal_order(meal, :cheapest) returns order {
    is_valid_meal(catalog, id, order) and meal_price(catalog, id, order) == meal.listing.from_cents
  }

  claim if Menu(catalog) returns shown
      and shown.meals.get(id) is some(meal)
      and shown.meal_order(meal, :defaults) returns order {
    is_valid_meal(catalog, id, order)
  }
}

pub proof fn no_meal_sells_unlisted_or_for_less(catalog: Catalog, id: Id, picks: MealPicks) {
  claim if Menu(catalog) returns shown and is_valid_meal(catalog, id, picks) {
    shown.meals.get(id) is some(meal) and meal.listing.from_cents <= meal_price(catalog, id, picks)
  }
}

spec fn can_have_a_dish(catalog: Catalog, id: Id) -> Bool {
  any order: MealPicks {
    is_valid_meal(catalog, id, order) and any _, dishes in order { dishes.size > 0 }
  }
}

pub proof fn a_meal_is_only_listed_or_quoted_if_a_guest_could_get_a_dish(
  catalog: Catalog,
  id: Id,
  picks: MealPicks,
) {
  require catalog.meals.has(id), catalog.meals[id].courses.size > 0

  // The next claim says more, but only where `meal_order` returns. This one holds regardless.
  claim if Menu(catalog) returns shown and shown.meals.has(id) {
    any _, course in catalog.meals[id].courses {
      any dish, _ in course.dishes { orders.has_valid_order(catalog, dish) }
    }
  }

  claim if Menu(catalog) returns shown
      and shown.meals.get(id) is some(meal)
      and shown.meal_order(meal, :cheapest) returns order {
    is_valid_meal(catalog, id, order) and can_have_a_dish(catalog, id)
  }

  claim if quotes.quote_meal(catalog, id, picks) returns _ { can_have_a_dish(catalog, id) }

  prove every order: MealPicks {
    if is_valid_meal(catalog, id, order) { can_have_a_dish(catalog, id) }
  } by {
    some_order_has_a_dish(catalog, id, order)
  }
}

// The claims about reasons and changes use `has` and `listing`, as their code does. So this says
// what those two mean.
pub proof fn lookups_agree_with_the_menu(catalog: Catalog, group: Id, id: Id) {
  claim if Menu(catalog) returns shown {
    shown.has(:option(group, id)) == orders.is_available(catalog, group, id)
      and shown.has(:dish(id)) == orders.has_valid_order(catalog, id)
      and shown.has(:meal(id)) == shown.meals.has(id)
  }

  claim if Menu(catalog) returns shown {
    shown.listing(:option(group, id)) is none
      and shown.listing(:dish(id))?.from_cents == shown.dishes.get(id)?.from_cents
      and shown.listing(:meal(id))?.from_cents == shown.meals.get(id)?.listing.from_cents
  }
}

// ## Recipes

// It has no recipe, or a batch, or a usable part in each of its needs.
spec fn lacks_no_part(catalog: Catalog, id: Id) -> Bool {
  catalog.batches.has(id) or every need in needs_of(catalog, id) {
    any part in need { is_usable(catalog, part) }
  }
}

// The claims about orders and the menu say `is_usable`, so this says that it's the owner's rule.
pub proof fn usable_means_in_stock_and_lacking_no_part(catalog: Catalog, id: Id) {
  claim if recipes.usable_ingredients(catalog) returns _ {
    is_usable(catalog, id) == (catalog.in_stock.has(id) and lacks_no_part(catalog, id))
  }

  if recipes.usable_ingredients(catalog) returns usable { parts_are_usable(catalog, usable, id) }
}

pub proof fn an_accepted_recipe_makes_no_circle(before: Ingredients, after: Ingredients, id: Id) {
  require every ids: List<Id> { not is_circle(before, ids) }
  require every other: Id { other == id or after.get(other) == before.get(other) }

  claim if recipes.is_made_from_itself(after, id) returns false {
    every ids: List<Id> { not is_circle(after, ids) }
  }
}

// A merge takes parts out of recipes, and puts in none but the kept one.
pub proof fn an_accepted_merge_makes_no_circle(before: Ingredients, after: Ingredients, kept: Id) {
  require every ids: List<Id> { not is_circle(before, ids) }
  require every id: Id, part: Id {
    if has_part(after, id, part) { part == kept or has_part(before, id, part) }
  }

  claim if recipes.is_made_from_itself(after, kept) returns false {
    every ids: List<Id> { not is_circle(after, ids) }
  }
}

// ## Restocking

pub proof fn restocking_makes_nothing_usable_that_is_gone_or_lacking(
  before: Catalog,
  ingredient: Id,
  id: Id,
) {
  claim if before.restocked(ingredient) returns after
      and recipes.usable_ingredients(after) returns usable
      and usable.has(id) {
    (id == ingredient or before.in_stock.has(id))
      and (before.batches.has(id)
        or every need in needs_of(before, id) { recipes.is_met(need, usable) })
  }
}

// None of them was gone, apart from the one that's restocked, and all are usable afterwards.
spec fn lacks_nothing_else(before: Catalog, after: Catalog, needs: [Id], restocked: Id) -> Bool {
  every ingredient in needs {
    (ingredient == restocked or before.in_stock.has(ingredient)) and is_usable(after, ingredient)
  }
}

pub proof fn restocking_reveals_nothing_hidden_or_lacking(
  before: Catalog,
  after: Catalog,
  ingredient: Id,
  group: Id,
  id: Id,
) {
  require is_restock(before, after, ingredient)

  claim if Menu(after) returns shown
      and shown.options.get(group) is some(offers)
      and offers.has(id) {
    not before.hidden.has(:option(group, id))
      and orders.option_in(before, group, id) is some(option)
      and lacks_nothing_else(before, after, option.ingredients, ingredient)
  }

  claim if Menu(after) returns shown and shown.dishes.has(id) {
    not before.hidden.has(:dish(id))
      and before.dishes.get(id) is some(dish)
      and lacks_nothing_else(before, after, dish.ingredients, ingredient)
  }

  claim if Menu(after) returns shown and shown.meals.has(id) { not before.hidden.has(:meal(id)) }

  recipes.usable_is_in_stock(after)
}

pub proof fn restocking_hides_no_dish_and_raises_no_price(
  before: Catalog,
  after: Catalog,
  ingredient: Id,
  id: Id,
) {
  require is_restock(before, after, ingredient)

  claim if Menu(before) returns was
      and Menu(after) returns now
      and was.dishes.get(id) is some(old_listing) {
    now.dishes.get(id) is some(listing) and listing.from_cents <= old_listing.from_cents
  }

  recipes.restocking_keeps_usable(before, after, ingredient)
  prove every picks: Picks {
    if is_valid_dish(before, id, picks) {
      is_valid_dish(after, id, picks)
        and dish_price(after, id, picks) == dish_price(before, id, picks)
    }
  }
}

pub proof fn restocking_hides_no_meal_and_raises_no_price(
  before: Catalog,
  after: Catalog,
  ingredient: Id,
  id: Id,
) {
  require is_restock(before, after, ingredient)

  claim if Menu(before) returns was
      and Menu(after) returns now
      and was.meals.get(id) is some(old_meal)
      and was.meal_order(old_meal, :cheapest) returns order {
    is_valid_meal(after, id, order)
      and now.meals.get(id) is some(meal)
      and meal.listing.from_cents <= old_meal.listing.from_cents
  }

  prove every order: MealPicks {
    if is_valid_meal(before, id, order) {
      is_valid_meal(after, id, order)
        and meal_price(after, id, order) == meal_price(before, id, order)
    }
  } by {
    meal_order_survives(before, after, ingredient, id, order)
  }
}
