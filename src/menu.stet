// Works out what guests see from the catalog: first the ingredients that are usable and the options
// that remain, then the dishes that those can fill, and then the set meals that those dishes can
// fill.
import ./catalog { Catalog, Choice, Course, Dish, Item, Meal, has_item }
import ./names { Id }
import ./orders {
  CoursePicks, MealPicks, Picks, are_default_dishes, are_default_options, dish_price, is_available,
  is_served, has_nothing_to_pick, is_valid_dish, is_valid_meal, meal_price, option_in,
  options_price, picked, served,
}
import ./picking { Offers, are_offered, cost }
import ./recipes { are_usable, is_usable }

part proofs/menu

// An item that's on the menu.
pub data Listing {
  from_cents: Int,
  choices_cents: Size,  // The part of `from_cents` that its required choices add.
  cheapest: Picks,
  defaults: Picks,
}

// The two orders that the menu suggests for each item.
pub type Preset = cheapest | defaults

pub fn Listing.picks(self, preset: Preset) -> read Picks {
  match preset {
    :cheapest => @cheapest
    :defaults => @defaults
  }
}

// Its listing picks a dish for each course, and `meal_order` adds those dishes' options.
pub data ListedMeal { listing: Listing, courses: Map<Id, Offers> }

// Only what can be ordered is in it.
pub type Menu {
  pub readonly options: Map<Id, Offers>,
  pub readonly dishes: Map<Id, Listing>,
  pub readonly meals: Map<Id, ListedMeal>,
}

pub fn Menu.new(catalog: Catalog) -> Menu {
  claim are_options_right(catalog, result.options)
  claim are_dishes_right(catalog, result.dishes)
  claim are_meals_right(catalog, result.dishes, result.meals)
  claim leaves_out_only_blocked(catalog, result)

  usable = recipes.usable_ingredients(catalog)
  options = open_options(catalog, usable)
  dishes = list_dishes(catalog, usable, options)
  Menu { meals: list_meals(catalog, dishes), dishes, options }
}

pub fn Menu.has(self, item: Item) -> Bool {
  match item {
    :option(group, id) => @options.get(group) is some(offers) and offers.has(id)
    :dish(id) => @dishes.has(id)
    :meal(id) => @meals.has(id)
  }
}

// It's none for an option, and for whatever is off the menu.
pub fn Menu.listing(self, item: Item) -> read Listing? {
  match item {
    :option(_, _) => none
    :dish(id) => @dishes.get(id)
    :meal(id) => @meals.get(id)?.listing
  }
}

// ## What it promises

// Each group has just its available options, at their own prices.
pub spec fn are_options_right(catalog: Catalog, options: Map<Id, Offers>) -> Bool {
  (every group: Id { options.has(group) == catalog.groups.has(group) })
    and every group, offers in options { are_offers_right(catalog, group, offers) }
}

pub spec fn are_offers_right(catalog: Catalog, group: Id, offers: Offers) -> Bool {
  (every id: Id { offers.has(id) == is_available(catalog, group, id) })
    and every id, cents in offers { option_in(catalog, group, id)?.price_cents == cents }
}

pub spec fn are_dishes_right(catalog: Catalog, dishes: Map<Id, Listing>) -> Bool {
  (every id, listing in dishes { can_order_dish(catalog, id, listing) })
    and (every id, listing in dishes { keeps_dish_defaults(catalog, id, listing) })
    and every id, _ in catalog.dishes { is_lowest_for_dish(catalog, id, dishes.get(id)) }
}

// A listed dish can be ordered for its starting price, and with its defaults.
pub spec fn can_order_dish(catalog: Catalog, id: Id, listing: Listing) -> Bool {
  is_valid_dish(catalog, id, listing.cheapest)
    and dish_price(catalog, id, listing.cheapest) == listing.from_cents
    and options_price(catalog, id, listing.cheapest) == listing.choices_cents
    and is_valid_dish(catalog, id, listing.defaults)
}

// Each choice ticks the owner's defaults that are available, and the right replacements.
pub spec fn keeps_dish_defaults(catalog: Catalog, id: Id, listing: Listing) -> Bool {
  catalog.dishes.get(id) is some(dish) and every group, choice in dish.choices {
    are_default_options(catalog, group, choice, picked(listing.defaults, group))
  }
}

// If the dish has any valid order then it's listed, and for no more than that order costs.
pub spec fn is_lowest_for_dish(catalog: Catalog, id: Id, listing: Listing?) -> Bool {
  every picks: Picks {
    if is_valid_dish(catalog, id, picks) {
      listing is some(listed) and listed.from_cents <= dish_price(catalog, id, picks)
    }
  }
}

pub spec fn are_meals_right(
  catalog: Catalog,
  dishes: Map<Id, Listing>,
  meals: Map<Id, ListedMeal>,
) -> Bool {
  (every id, meal in meals { can_order_meal(catalog, dishes, id, meal.listing) })
    and (every id, meal in meals { keeps_meal_defaults(catalog, id, meal.listing) })
    and (every id, meal in meals { are_courses_served(catalog, id, meal.courses) })
    and every id, _ in catalog.meals { is_lowest_for_meal(catalog, id, meals.get(id)) }
}

// A listed meal can be ordered for its starting price, and with its defaults.
pub spec fn can_order_meal(
  catalog: Catalog,
  dishes: Map<Id, Listing>,
  id: Id,
  listing: Listing,
) -> Bool {
  not catalog.hidden.has(:meal(id))
    and (catalog.meals.get(id) is some(meal) and not has_nothing_to_pick(catalog, meal))
    and (every preset: Preset { are_listed(dishes, listing.picks(preset)) })
    and (every order: MealPicks {
      if spells_out(order, dishes, listing.cheapest, :cheapest) {
        is_valid_meal(catalog, id, order) and meal_price(catalog, id, order) == listing.from_cents
      }
    })
    and every order: MealPicks {
      if spells_out(order, dishes, listing.defaults, :defaults) {
        is_valid_meal(catalog, id, order)
      }
    }
}

pub spec fn keeps_meal_defaults(catalog: Catalog, id: Id, listing: Listing) -> Bool {
  catalog.meals.get(id) is some(meal) and every key, course in meal.courses {
    keeps_course_defaults(catalog, course, picked(listing.defaults, key))
  }
}

pub spec fn keeps_course_defaults(catalog: Catalog, course: Course, ids: [Id]) -> Bool {
  course.choice.min <= ids.size <= course.choice.max
    and ids.all_distinct(dish => dish)
    and (every dish in ids { is_served(catalog, course, dish) })
    and are_default_dishes(catalog, course, ids)
}

// Each course offers just those of its dishes that can be ordered.
pub spec fn are_courses_served(catalog: Catalog, id: Id, courses: Map<Id, Offers>) -> Bool {
  catalog.meals.get(id) is some(meal) and every key, course in meal.courses {
    courses.get(key) is some(offers) and is_course_served(catalog, course, offers)
  }
}

pub spec fn is_course_served(catalog: Catalog, course: Course, offers: Offers) -> Bool {
  every dish: Id { offers.has(dish) == is_served(catalog, course, dish) }
}

// If the meal has any valid order then it's listed, and for no more than that order costs.
pub spec fn is_lowest_for_meal(catalog: Catalog, id: Id, meal: ListedMeal?) -> Bool {
  every order: MealPicks {
    if is_valid_meal(catalog, id, order) {
      meal is some(listed) and listed.listing.from_cents <= meal_price(catalog, id, order)
    }
  }
}

pub spec fn are_listed(dishes: Map<Id, Listing>, courses: Picks) -> Bool {
  every _, ids in courses {
    ids.all_distinct(id => id) and every id in ids { dishes.has(id) }
  }
}

// The order has just the dishes in `courses`, each with its preset options.
pub spec fn spells_out(
  order: MealPicks,
  dishes: Map<Id, Listing>,
  courses: Picks,
  preset: Preset,
) -> Bool {
  (every key: Id { order.has(key) == courses.has(key) }) and every key, course in order {
    spells_out_course(course, dishes, picked(courses, key), preset)
  }
}

pub spec fn spells_out_course(
  course: CoursePicks,
  dishes: Map<Id, Listing>,
  ids: [Id],
  preset: Preset,
) -> Bool {
  course.keys() == ids and every id, picks in course {
    dishes.get(id) is some(dish) and identical(picks, dish.picks(preset))
  }
}

// Nothing is off the menu without a cause that staff can be told of.
pub spec fn leaves_out_only_blocked(catalog: Catalog, shown: Menu) -> Bool {
  (every id, dish in catalog.dishes {
    shown.dishes.has(id) or is_dish_blocked(catalog, shown.options, id, dish)
  })
    and every id, meal in catalog.meals {
      shown.meals.has(id) or is_meal_blocked(catalog, shown.dishes, id, meal)
    }
}

pub spec fn is_dish_blocked(
  catalog: Catalog,
  options: Map<Id, Offers>,
  id: Id,
  dish: Dish,
) -> Bool {
  catalog.hidden.has(:dish(id))
    or (any ingredient in dish.ingredients { not is_usable(catalog, ingredient) })
    or any group, choice in dish.choices { (options.get(group)?.size else 0) < choice.min }
}

pub spec fn is_meal_blocked(
  catalog: Catalog,
  dishes: Map<Id, Listing>,
  id: Id,
  meal: Meal,
) -> Bool {
  catalog.hidden.has(:meal(id))
    or has_nothing_to_pick_among(meal, dishes)
    or any _, course in meal.courses { dishes_left(course, dishes) < course.choice.min }
}

pub spec fn dishes_left(course: Course, dishes: Map<Id, Listing>) -> Int {
  course.dishes.keys().count(id => dishes.has(id))
}

pub proof fn lists_known_items(catalog: Catalog, shown: Menu) {
  require are_options_right(catalog, shown.options), are_dishes_right(catalog, shown.dishes)
  require are_meals_right(catalog, shown.dishes, shown.meals)
  claim every item: Item {
    if shown.has(item) { has_item(catalog, item) and not catalog.hidden.has(item) }
  }
}

// ## Options

fn open_options(catalog: Catalog, usable: Set<Id>) -> Map<Id, Offers> {
  proved require are_usable(catalog, usable)
  claim are_options_right(catalog, result)

  var options = Map<Id, Offers>()
  for id, _ in catalog.groups { options[id] = group_offers(catalog, usable, id) }
  options
}

fn group_offers(catalog: Catalog, usable: Set<Id>, group: Id) -> Offers {
  proved require are_usable(catalog, usable)
  proved require catalog.groups.has(group)
  claim are_offers_right(catalog, group, result)

  options = catalog.groups[group].options
  ids = options.keys()
  var offers = Offers()
  for at, id in ids {
    invariant every each: Id {
      offers.has(each) == (ids[..at].has(each) and is_available(catalog, group, each))
    }

    invariant every each, cents in offers { option_in(catalog, group, each)?.price_cents == cents }

    option = options[id]
    prove catalog.can_serve(:option(group, id), option.ingredients, usable)
      == is_available(catalog, group, id)
    if catalog.can_serve(:option(group, id), option.ingredients, usable) {
      offers[id] = option.price_cents
    }
  }

  offers
}

// ## Dishes

fn list_dishes(catalog: Catalog, usable: Set<Id>, options: Map<Id, Offers>) -> Map<Id, Listing> {
  proved require are_usable(catalog, usable)
  proved require are_options_right(catalog, options)
  claim are_dishes_right(catalog, result)
  claim every id, dish in catalog.dishes {
    result.has(id) or is_dish_blocked(catalog, options, id, dish)
  }

  var dishes = Map<Id, Listing>()
  for id, _ in catalog.dishes {
    invariant every done, listing in dishes {
      can_order_dish(catalog, done, listing)
        and keeps_dish_defaults(catalog, done, listing)
        and not _rest.has(done)
    }

    invariant every done, _ in catalog.dishes {
      _rest.has(done) or is_lowest_for_dish(catalog, done, dishes.get(done))
    }

    invariant every done, dish in catalog.dishes {
      _rest.has(done) or dishes.has(done) or is_dish_blocked(catalog, options, done, dish)
    }

    if list_dish(catalog, usable, options, id) is some(listing) { dishes[id] = listing }
  }

  dishes
}

fn list_dish(catalog: Catalog, usable: Set<Id>, options: Map<Id, Offers>, id: Id) -> Listing? {
  proved require are_usable(catalog, usable)
  proved require are_options_right(catalog, options) and catalog.dishes.has(id)
  claim if result is some(listing) { can_order_dish(catalog, id, listing) }
  claim if result is some(listing) { keeps_dish_defaults(catalog, id, listing) }
  claim is_lowest_for_dish(catalog, id, result)
  claim if result is none { is_dish_blocked(catalog, options, id, catalog.dishes[id]) }

  dish = catalog.dishes[id]
  if not catalog.can_serve(:dish(id), dish.ingredients, usable) { return none }

  budgets = choice_budgets(catalog, options, dish)
  listing = fill(dish.price_cents, dish.choices, options, budgets)
  proof dish_follows_from_fill(catalog, options, id, listing)
  filled = try listing
  proof dish_keeps_defaults(catalog, options, budgets, id, filled)
  filled
}

// A missing option counts at its price, or at 0 if it has left its group.
fn choice_budgets(catalog: Catalog, options: Map<Id, Offers>, dish: Dish) -> Budgets {
  claim are_choice_budgets(catalog, options, dish, result)

  var budgets = Budgets()
  for group, choice in dish.choices {
    invariant every done, its in dish.choices {
      _rest.has(done)
        or budget_at(budgets, done) == missing_options_price(catalog, options, done, its)
    }

    listed = catalog.groups[group].options
    offers = options[group]
    budgets[group] =
      choice.defaults.sum(id => if offers.has(id) { 0 } else { listed.get(id)?.price_cents else 0 })
  }

  budgets
}

// ## Set meals

fn list_meals(catalog: Catalog, dishes: Map<Id, Listing>) -> Map<Id, ListedMeal> {
  proved require are_dishes_right(catalog, dishes)
  claim are_meals_right(catalog, dishes, result)
  claim every id, meal in catalog.meals {
    result.has(id) or is_meal_blocked(catalog, dishes, id, meal)
  }

  var meals = Map<Id, ListedMeal>()
  for id, _ in catalog.meals {
    invariant every done, meal in meals {
      can_order_meal(catalog, dishes, done, meal.listing)
        and keeps_meal_defaults(catalog, done, meal.listing)
        and are_courses_served(catalog, done, meal.courses)
        and not _rest.has(done)
    }

    invariant every done, _ in catalog.meals {
      _rest.has(done) or is_lowest_for_meal(catalog, done, meals.get(done))
    }

    invariant every done, meal in catalog.meals {
      _rest.has(done) or meals.has(done) or is_meal_blocked(catalog, dishes, done, meal)
    }

    if list_meal(catalog, dishes, id) is some(meal) { meals[id] = meal }
  }

  meals
}

fn list_meal(catalog: Catalog, dishes: Map<Id, Listing>, id: Id) -> ListedMeal? {
  proved require are_dishes_right(catalog, dishes) and catalog.meals.has(id)
  claim if result is some(meal) { can_order_meal(catalog, dishes, id, meal.listing) }
  claim if result is some(meal) { keeps_meal_defaults(catalog, id, meal.listing) }
  claim if result is some(meal) { are_courses_served(catalog, id, meal.courses) }
  claim is_lowest_for_meal(catalog, id, result)
  claim if result is none { is_meal_blocked(catalog, dishes, id, catalog.meals[id]) }

  meal = catalog.meals[id]
  prove has_nothing_to_pick_among(meal, dishes) == has_nothing_to_pick(catalog, meal)
  if catalog.hidden.has(:meal(id)) or has_nothing_to_pick_among(meal, dishes) { return none }

  (choices, courses) = open_courses(meal, dishes)
  budgets = course_budgets(meal, dishes)
  listing = fill(meal.price_cents, choices, courses, budgets)
  proof meal_is_lowest(catalog, dishes, id, choices, courses, listing)
  filled = try listing
  proof meal_can_be_ordered(catalog, dishes, id, choices, courses, filled)
  proof meal_keeps_defaults(catalog, dishes, id, choices, courses, budgets, filled)
  ListedMeal { listing: filled, courses }
}

// Whether the meal has courses, and none of them lets a guest pick any of these dishes. Given
// the menu's dishes, that's `orders.has_nothing_to_pick`, as `list_meal` proves.
pub fn has_nothing_to_pick_among(meal: Meal, dishes: Map<Id, Listing>) -> Bool {
  not meal.courses.is_empty() and meal.courses.all((_, course) => {
    course.choice.max == 0 or course.dishes.all((id, _) => not dishes.has(id))
  })
}

// Each course's choice, and what it has on offer.
fn open_courses(meal: Meal, dishes: Map<Id, Listing>) -> (Map<Id, Choice>, Map<Id, Offers>) {
  claim are_courses_right(meal, dishes, result.0, result.1)

  keys = meal.courses.keys()
  var choices = Map<Id, Choice>(), courses = Map<Id, Offers>()
  for at, key in keys {
    invariant choices.keys() == keys[..at]
    invariant every done in keys[..at] {
      choices.get(done) == some(meal.courses[done].choice)
        and courses.get(done) is some(offers)
        and is_course_right(meal.courses[done], dishes, offers)
    }

    course = meal.courses[key]
    choices[key] = course.choice
    courses[key] = course_offers(course, dishes)
  }

  (choices, courses)
}

// A dish with no supplement can still be the dearer one, because of the options that it requires.
fn course_offers(course: Course, dishes: Map<Id, Listing>) -> Offers {
  claim is_course_right(course, dishes, result)

  ids = course.dishes.keys()
  var offers = Offers()
  for at, id in ids {
    invariant every each: Id {
      offers.has(each) == (ids[..at].has(each) and dishes.has(each))
    }

    invariant every each, cents in offers {
      cents == course.dishes[each].supplement_cents + dishes[each].choices_cents
    }

    invariant offers.size == ids[..at].count(each => dishes.has(each))

    if dishes.get(id) is some(dish) {
      offers[id] = course.dishes[id].supplement_cents + dish.choices_cents
    }
  }

  offers
}

// A missing dish counts at its supplement alone, so a guest can't tell whether it was deleted.
fn course_budgets(meal: Meal, dishes: Map<Id, Listing>) -> Budgets {
  claim are_course_budgets(meal, dishes, result)

  var budgets = Budgets()
  for key, course in meal.courses {
    invariant every done, its in meal.courses {
      _rest.has(done) or budget_at(budgets, done) == missing_supplements(its, dishes)
    }

    budgets[key] = course.choice.defaults.sum(id => if dishes.has(id) {
      0
    } else {
      course.dishes[id].supplement_cents
    })
  }

  budgets
}

// A whole order for a meal that's on this menu.
pub fn Menu.meal_order(self, meal: ListedMeal, preset: Preset) -> MealPicks {
  claim if are_listed(@dishes, meal.listing.picks(preset)) {
    spells_out(result, @dishes, meal.listing.picks(preset), preset)
  }

  var order = MealPicks()
  for key, ids in meal.listing.picks(preset) { order[key] = course_order(@dishes, ids, preset) }
  order
}

fn course_order(dishes: Map<Id, Listing>, ids: [Id], preset: Preset) -> CoursePicks {
  claim if ids.all_distinct(id => id) { spells_out_course(result, dishes, ids, preset) }

  var course = CoursePicks()
  for at, id in ids {
    invariant if ids.all_distinct(each => each) {
      spells_out_course(course, dishes, ids[..at], preset)
    }

    course[id] = dishes[id].picks(preset)
  }

  course
}

// ## Filling an item's choices

// What each choice's missing defaults cost together, which is what it may spend on replacing them.
type Budgets = Map<Id, Size>

// Each choice picks from the offers under its own key. Returns none if one can't be filled.
fn fill(
  price_cents: Int,
  choices: Map<Id, Choice>,
  offers: Map<Id, Offers>,
  budgets: Budgets,
) -> Listing? {
  claim is_filled(price_cents, choices, offers, result)
  claim if result is some(listing) { are_ticked(choices, offers, budgets, listing) }
  claim if result is none {
    any key, choice in choices { offers_at(offers, key).size < choice.min }
  }

  nothing = Offers()
  keys = choices.keys()
  var cheapest = Picks(), defaults = Picks(), choices_cents: Size = 0
  for at, key in keys {
    invariant every done, _ in cheapest { keys[..at].has(done) }
    invariant every done, _ in defaults { keys[..at].has(done) }
    invariant every done in keys[..at] {
      is_cheapest(offers, done, choices[done], picked(cheapest, done))
        and fits(offers, done, choices[done], picked(defaults, done))
        and keeps_defaults(offers, budgets, done, choices[done], picked(defaults, done))
    }

    invariant choices_cents == keys[..at].sum(done => cost_at(offers, done, picked(cheapest, done)))

    choice = choices[key]
    on_offer = offers.get(key) else nothing
    picks = try picking.cheapest(on_offer, choice.min)
    prove picks.sum(id => on_offer[id]) == cost_at(offers, key, picks)
    choices_cents += picks.sum(id => on_offer[id])
    spec earlier = cheapest
    cheapest[key] = picks

    // The choices before this one still cost the same. Without this step, the proof is very slow.
    proof sum_same(
      keys[..at],
      done => cost_at(offers, done, picked(earlier, done)),
      done => cost_at(offers, done, picked(cheapest, done)),
    )

    defaults[key] = picking.defaults(on_offer, choice.defaults, choice.min, budgets[key])
  }

  Listing { from_cents: price_cents + choices_cents, choices_cents, cheapest, defaults }
}
