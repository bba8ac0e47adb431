// Tells staff why things are off the menu.
import json { Json }
import ./catalog { Catalog, Item, Meal, has_item }
import ./menu { Menu }
import ./names { Id }
import ./orders
import ./recipes { Shortage, are_usable, is_usable }

pub data Report is Json {
  gone_ingredients: List<Id>,
  batches: List<Id>,
  cannot_make: List<Shortage>,
  off_menu: List<Absence>,
}

// It has every reason, so that mending one doesn't just uncover the next.
pub data Absence { item: Item, name: Text, reasons: List<Reason> }

pub type Reason =
  | hidden_by_hand
  | missing_ingredients(Missing)
  | too_few_options(ShortGroup)
  | too_few_dishes(ShortCourse)
  | no_dishes_left(EmptyMeal)

pub Reason is Json { tag = :member("reason") }

pub data Missing { ingredients: List<Id> }

// Whatever is `unavailable` has an Absence of its own in the same report.
pub data ShortGroup { group: Id, needed: Int, left: Int, unavailable: List<Id> }

pub data ShortCourse {
  course: Id,
  needed: Int,
  left: Int,
  unavailable: List<Id>,
  deleted: List<Id>,
}

// This is only for a meal whose courses are all optional. Any other has a ShortCourse.
pub data EmptyMeal { unavailable: List<Id>, deleted: List<Id> }

// ## What it promises

// It has at least one reason, and each that it has is true.
pub spec fn is_explained(catalog: Catalog, shown: Menu, absence: Absence) -> Bool {
  absence.reasons.size > 0 and are_true(catalog, shown, absence.item, absence.reasons)
}

pub spec fn are_true(catalog: Catalog, shown: Menu, item: Item, reasons: [Reason]) -> Bool {
  every reason in reasons { is_true(catalog, shown, item, reason) }
}

pub spec fn is_true(catalog: Catalog, shown: Menu, item: Item, reason: Reason) -> Bool {
  match reason {
    :hidden_by_hand => catalog.hidden.has(item)
    :missing_ingredients(unusable) => is_missing(catalog, item, unusable)
    :too_few_options(short) => item is :dish(id)
      and catalog.dishes.get(id) is some(dish)
      and dish.choices.get(short.group)?.min == short.needed
      and shown.options.get(short.group)?.size == short.left
      and short.left < short.needed
    :too_few_dishes(short) => item is :meal(id)
      and catalog.meals.get(id) is some(meal)
      and meal.courses.get(short.course) is some(course)
      and short.needed == course.choice.min
      and short.left == menu.dishes_left(course, shown.dishes)
      and short.left < short.needed
    :no_dishes_left(_) => item is :meal(id)
      and catalog.meals.get(id) is some(meal)
      and is_optional_with_nothing_to_pick(shown, meal)
  }
}

// It has courses, and each is optional and has nothing left that a guest may pick. So it's
// `orders.has_nothing_to_pick`, for a meal that no short course explains.
pub spec fn is_optional_with_nothing_to_pick(shown: Menu, meal: Meal) -> Bool {
  meal.courses.size > 0 and every _, course in meal.courses {
    course.choice.min == 0
      and (course.choice.max == 0 or every dish, _ in course.dishes { not shown.dishes.has(dish) })
  }
}

// Just the ingredients that the item itself needs and that aren't usable.
pub spec fn is_missing(catalog: Catalog, item: Item, unusable: Missing) -> Bool {
  opaque
  unusable.ingredients.size > 0 and every id: Id {
    unusable.ingredients.has(id) == (needs(catalog, item, id) and not is_usable(catalog, id))
  }
}

pub spec fn needs(catalog: Catalog, item: Item, ingredient: Id) -> Bool {
  match item {
    :option(group, id) =>
      orders.option_in(catalog, group, id) is some(option) and option.ingredients.has(ingredient)
    :dish(id) => catalog.dishes.get(id) is some(dish) and dish.ingredients.has(ingredient)
    :meal(_) => false
  }
}

// ## Making it

pub fn report(catalog: Catalog) -> Report {
  claim if Menu(catalog) returns shown {
    (every absence in result.off_menu {
      not shown.has(absence.item) and is_explained(catalog, shown, absence)
    })
      and every item: Item {
        not has_item(catalog, item)
          or shown.has(item)
          or any absence in result.off_menu { absence.item == item }
      }
  }

  claim if recipes.usable_ingredients(catalog) returns usable {
    recipes.lists_shortages(catalog, usable, result.cannot_make)
  }

  shown = Menu(catalog)
  usable = recipes.usable_ingredients(catalog)
  items = catalog.items()
  var off_menu = List<Absence>()
  for at, item in items {
    invariant every done in items[..at] {
      shown.has(done) or any absence in off_menu { absence.item == done }
    }

    if not shown.has(item) { off_menu.push(explain(catalog, usable, shown, item)) }
  }

  gone_ingredients = catalog.ingredients.keys().filter(id => not catalog.in_stock.has(id))
  batches = catalog.ingredients.keys().filter(id => catalog.batches.has(id))
  Report { gone_ingredients, batches, cannot_make: recipes.shortages(catalog, usable), off_menu }
}

fn explain(catalog: Catalog, usable: Set<Id>, shown: Menu, item: Item) -> Absence {
  proved require are_usable(catalog, usable)
  proved require has_item(catalog, item) and not shown.has(item)
  proved require menu.are_options_right(catalog, shown.options)
    and menu.leaves_out_only_blocked(catalog, shown)
  claim result.item == item and is_explained(catalog, shown, result)

  by_hand: List<Reason> = if catalog.hidden.has(item) { [:hidden_by_hand] } else { [] }
  match item {
    :option(group, id) => {
      option = catalog.groups[group].options[id]
      Absence {
        item,
        name: option.name,
        reasons: by_hand + missing(catalog, usable, item, option.ingredients),
      }
    }
    :dish(id) => {
      dish = catalog.dishes[id]
      reasons = by_hand
        + missing(catalog, usable, item, dish.ingredients)
        + short_groups(catalog, shown, id)
      Absence { item, name: dish.name, reasons }
    }
    :meal(id) => {
      meal = catalog.meals[id]
      reasons = by_hand + short_courses(catalog, shown, id) + nothing_to_pick(catalog, shown, meal)
      Absence { item, name: meal.name, reasons }
    }
  }
}

fn missing(catalog: Catalog, usable: Set<Id>, item: Item, needed: [Id]) -> List<Reason> {
  proved require are_usable(catalog, usable)
  proved require every id: Id { needed.has(id) == needs(catalog, item, id) }
  claim every reason in result {
    reason is :missing_ingredients(unusable) and is_missing(catalog, item, unusable)
  }

  claim result.size > 0 or every id in needed { is_usable(catalog, id) }

  ingredients = needed.filter(id => not usable.has(id))
  if ingredients.is_empty() { [] } else { [:missing_ingredients(Missing { ingredients })] }
}

fn short_groups(catalog: Catalog, shown: Menu, id: Id) -> List<Reason> {
  proved require catalog.dishes.has(id)
  claim are_true(catalog, shown, :dish(id), result)
  claim result.size > 0 or every group, choice in catalog.dishes[id].choices {
    (shown.options.get(group)?.size else 0) >= choice.min
  }

  choices = catalog.dishes[id].choices
  var reasons = List<Reason>()
  for group, choice in choices {
    invariant are_true(catalog, shown, :dish(id), reasons)
    invariant reasons.size > 0 or every done, its in choices {
      _rest.has(done) or (shown.options.get(done)?.size else 0) >= its.min
    }

    offers = shown.options[group]
    if offers.size >= choice.min { continue }
    unavailable = catalog.groups[group].options.keys().filter(option => not offers.has(option))
    short = ShortGroup { group, needed: choice.min, left: offers.size, unavailable }
    reasons.push(:too_few_options(short))
  }

  reasons
}

fn short_courses(catalog: Catalog, shown: Menu, id: Id) -> List<Reason> {
  proved require catalog.meals.has(id)
  claim are_true(catalog, shown, :meal(id), result)
  claim result.size > 0 or every _, course in catalog.meals[id].courses {
    menu.dishes_left(course, shown.dishes) >= course.choice.min
  }

  courses = catalog.meals[id].courses
  var reasons = List<Reason>()
  for key, course in courses {
    invariant are_true(catalog, shown, :meal(id), reasons)
    invariant reasons.size > 0 or every done, its in courses {
      _rest.has(done) or menu.dishes_left(its, shown.dishes) >= its.choice.min
    }

    dishes = course.dishes.keys()
    left = dishes.count(dish => shown.dishes.has(dish))
    if left >= course.choice.min { continue }
    (unavailable, deleted) = absent_dishes(catalog, shown, dishes)
    short = ShortCourse { course: key, needed: course.choice.min, left, unavailable, deleted }
    reasons.push(:too_few_dishes(short))
  }

  reasons
}

fn nothing_to_pick(catalog: Catalog, shown: Menu, meal: Meal) -> List<Reason> {
  claim (result.size > 0) == is_optional_with_nothing_to_pick(shown, meal)
  claim every reason in result { reason is :no_dishes_left(_) }

  has_required_course = meal.courses.any((_, course) => course.choice.min > 0)
  if has_required_course or not menu.has_nothing_to_pick_among(meal, shown.dishes) { return [] }

  listed = Set.of(meal.courses.values().flat_map(course => course.dishes.keys())).keys()
  (unavailable, deleted) = absent_dishes(catalog, shown, listed)
  [:no_dishes_left(EmptyMeal { unavailable, deleted })]
}

// Splits those that are off the menu into the ones that still exist and the ones that were deleted.
fn absent_dishes(catalog: Catalog, shown: Menu, dishes: [Id]) -> (List<Id>, List<Id>) {
  off = dishes.filter(dish => not shown.dishes.has(dish))
  (off.filter(dish => catalog.dishes.has(dish)), off.filter(dish => not catalog.dishes.has(dish)))
}
