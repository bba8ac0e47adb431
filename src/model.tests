// A slow, plain version of the menu for tests. It lists the price of every order that could be
// made, and calls none of the code that it checks.
import json
import ./catalog { Catalog, Choice, Course, Item, Need }
import ./changes { Changes, DefaultsChange, PriceChange }
import ./names { Id }
import ./reasons { Absence, EmptyMeal, Missing, Reason, Report, ShortCourse, ShortGroup }
import ./recipes { Shortage }
import ./views {
  ChoiceView, CourseView, DishView, GroupView, MealView, MenuView, OptionView, ServingView,
}

// ## Ingredients

pub fn is_usable(catalog: Catalog, id: Id) -> Bool {
  needs = catalog.ingredients[id].made_from
  catalog.in_stock.has(id)
    and (needs.is_empty()
      or catalog.batches.has(id)
      or needs.all(need => need.any(part => is_usable(catalog, part))))
}

// Whether `target` is the ingredient, or a part of it at any depth.
pub fn leads_to(catalog: Catalog, id: Id, target: Id) -> Bool {
  id == target
    or catalog.ingredients[id].made_from.any(
      need => need.any(part => leads_to(catalog, part, target))
    )
}

// ## Merging

fn renamed(ids: [Id], duplicate: Id, kept: Id) -> List<Id> {
  var named = List<Id>()
  for id in ids {
    named.push_unique(if id == duplicate { kept } else { id })
  }

  named
}

pub fn merged(before: Catalog, duplicate: Id, kept: Id) -> Catalog {
  var catalog = copy before
  for _, edit group in catalog.groups {
    for _, edit option in group.options {
      option.ingredients = renamed(option.ingredients, duplicate, kept)
    }
  }

  for _, edit dish in catalog.dishes {
    dish.ingredients = renamed(dish.ingredients, duplicate, kept)
  }

  for _, edit ingredient in catalog.ingredients {
    for edit need in ingredient.made_from { need = renamed(need, duplicate, kept) }
  }

  catalog.ingredients.retain((id, _) => id != duplicate)
  catalog.in_stock.retain(id => id != duplicate)
  catalog.batches.retain(id => id != duplicate)
  catalog
}

// ## Prices

// The price of each way to make a choice, given the prices that each candidate can have.
fn choice_prices(choice: Choice, candidates: [Set<Int>]) -> Set<Int> {
  var ways = Set.of([(0, 0)])  // How many are picked, and what they cost.
  for prices in candidates {
    for (count, total) in ways.keys() {
      for price in prices { ways.add((count + 1, total + price)) }
    }
  }

  Set.of(ways.keys().filter(way => choice.min <= way.0 <= choice.max).map(way => way.1))
}

fn sums(totals: Set<Int>, prices: Set<Int>) -> Set<Int> {
  Set.of(totals.keys().flat_map(total => prices.keys().map(price => total + price)))
}

fn is_blocked(catalog: Catalog, item: Item, ingredients: [Id]) -> Bool {
  catalog.hidden.has(item) or ingredients.any(id => not is_usable(catalog, id))
}

fn dish_prices(catalog: Catalog, id: Id, base: Int) -> Set<Int> {
  dish = catalog.dishes.get(id) else return Set()
  if is_blocked(catalog, :dish(id), dish.ingredients) { return Set() }

  var totals = Set.of([base])
  for group, choice in dish.choices {
    options =
      catalog.groups[group].options.map((option, _) => prices(catalog, :option(group, option)))
    totals = sums(totals, choice_prices(choice, options))
  }

  totals
}

// The meal has courses, all optional, and no dish can be picked in any of them.
fn is_optional_with_nothing_to_pick(catalog: Catalog, meal: Id) -> Bool {
  courses = catalog.meals[meal].courses.values()
  most_dishes = courses.sum(course => min(dishes_left(catalog, course).size, course.choice.max))
  courses.size > 0 and courses.all(course => course.choice.min == 0) and most_dishes == 0
}

// It's empty if the item can't be ordered.
pub fn prices(catalog: Catalog, item: Item) -> Set<Int> {
  match item {
    :option(group, id) => {
      option = catalog.groups[group].options[id]
      if is_blocked(catalog, item, option.ingredients) {
        Set()
      } else {
        Set.of([Int(option.price_cents)])
      }
    }
    :dish(id) => dish_prices(catalog, id, catalog.dishes[id].price_cents)
    :meal(id) => {
      if is_blocked(catalog, item, []) or is_optional_with_nothing_to_pick(catalog, id) {
        return Set()
      }

      var totals = Set.of([Int(catalog.meals[id].price_cents)])
      for _, course in catalog.meals[id].courses {
        dishes =
          course.dishes.map((dish, serving) => dish_prices(catalog, dish, serving.supplement_cents))
        totals = sums(totals, choice_prices(course.choice, dishes))
      }

      totals
    }
  }
}

// Every item, with its lowest price if it can be ordered.
pub fn lowest_prices(catalog: Catalog) -> Map<Item, Int?> {
  var items = List<Item>()
  for group_id, group in catalog.groups {
    for id, _ in group.options { items.push(:option(group_id, id)) }
  }

  for id, _ in catalog.dishes { items.push(:dish(id)) }
  for id, _ in catalog.meals { items.push(:meal(id)) }
  Map.of(items, item => (item, prices(catalog, item).keys().min()))
}

// ## Defaults

// What can be picked, in the owner's order, each with the least that it can cost.
type Candidates = List<(Id, Int)>

fn options_left(catalog: Catalog, group: Id) -> Candidates {
  catalog.groups[group].options.filter_map(
    (id, _) => (id, try prices(catalog, :option(group, id)).keys().min())
  )
}

fn dishes_left(catalog: Catalog, course: Course) -> Candidates {
  course.dishes.filter_map((id, serving) => {
    (id, try dish_prices(catalog, id, serving.supplement_cents).keys().min())
  })
}

// `listed` is all that the group or the course lists, each with what it counts for if it's missing.
fn ticks(choice: Choice, candidates: Candidates, listed: [(Id, Int)]) -> List<Id> {
  var ticked = choice.defaults.filter(id => candidates.any(candidate => candidate.0 == id))
  missing = not_among(choice.defaults, candidates)
  missing_cents = listed.filter(((id, _)) => missing.has(id)).sum(((_, cents)) => cents)
  var spares_cents = 0
  while ticked.size < choice.defaults.size or ticked.size < choice.min {
    spares = candidates.filter(candidate => not ticked.has(candidate.0))
    best = spares.first_where(spare => spares.all(other => spare.1 <= other.1)) else break
    if ticked.size >= choice.min and spares_cents + best.1 > missing_cents { break }
    ticked.push(best.0)
    spares_cents += best.1
  }

  ticked
}

fn ticked_options(catalog: Catalog, group: Id, choice: Choice) -> List<Id> {
  listed = catalog.groups[group].options.map((id, option) => (id, Int(option.price_cents)))
  ticks(choice, options_left(catalog, group), listed)
}

fn ticked_dishes(catalog: Catalog, course: Course) -> List<Id> {
  listed = course.dishes.map((id, serving) => (id, Int(serving.supplement_cents)))
  ticks(course.choice, dishes_left(catalog, course), listed)
}

// What's ticked in each of a dish's choices, or a meal's courses.
fn defaults(catalog: Catalog, item: Item) -> Map<Id, List<Id>> {
  Map.of_pairs(match item {
    :option(_, _) => []
    :dish(id) => catalog.dishes[id].choices.map(
      (group, choice) => (group, ticked_options(catalog, group, choice))
    )
    :meal(id) =>
      catalog.meals[id].courses.map((key, course) => (key, ticked_dishes(catalog, course)))
  })
}

// The same as an order's JSON, in which each dish of a meal has its own defaults.
pub fn default_picks(catalog: Catalog, item: Item) -> Text {
  if item is not :meal(_) { return json.encode(defaults(catalog, item)) }
  json.encode(Map.of_pairs(defaults(catalog, item).map((course, dishes) => {
    (course, Map.of(dishes, dish => (dish, defaults(catalog, :dish(dish)))))
  })))
}

// ## What guests read

pub fn menu(name: Str, catalog: Catalog) -> MenuView {
  var view = MenuView { name, dishes: [], meals: [], groups: [] }
  lowest = lowest_prices(catalog)
  for id, dish in catalog.dishes {
    from_cents = lowest[:dish(id)] else continue
    var choices = List<ChoiceView>()
    for group, choice in dish.choices {
      left = options_left(catalog, group)
      if left.is_empty() { continue }
      choices.push(ChoiceView {
        group,
        min: choice.min,
        max: choice.max,
        defaults: ticked_options(catalog, group, choice),
      })
    }

    view.dishes.push(DishView {
      id,
      name: dish.name,
      from_cents,
      price_cents: dish.price_cents,
      choices,
    })
  }

  for id, meal in catalog.meals {
    from_cents = lowest[:meal(id)] else continue
    var courses = List<CourseView>()
    for key, course in meal.courses {
      left = dishes_left(catalog, course)
      if left.is_empty() { continue }
      courses.push(CourseView {
        id: key,
        name: course.name,
        min: course.choice.min,
        max: course.choice.max,
        defaults: ticked_dishes(catalog, course),
        dishes: left.map(((dish, _)) => {
          ServingView { id: dish, supplement_cents: course.dishes[dish].supplement_cents }
        }),
      })
    }

    view.meals.push(MealView {
      id,
      name: meal.name,
      from_cents,
      price_cents: meal.price_cents,
      courses,
    })
  }

  for id, group in catalog.groups {
    if not view.dishes.any(dish => dish.choices.any(choice => choice.group == id)) { continue }
    options = options_left(catalog, id).map(((option, price_cents)) => {
      OptionView { id: option, name: group.options[option].name, price_cents }
    })

    view.groups.push(GroupView { id, name: group.name, options })
  }

  view
}

// ## What staff read

fn not_among(ids: [Id], left: Candidates) -> List<Id> {
  ids.filter(id => left.all(candidate => candidate.0 != id))
}

fn absence(catalog: Catalog, item: Item) -> Absence {
  (name, needs): (Text, List<Id>) = match item {
    :option(group, id) => {
      option = catalog.groups[group].options[id]
      (option.name, option.ingredients)
    }
    :dish(id) => (catalog.dishes[id].name, catalog.dishes[id].ingredients)
    :meal(id) => (catalog.meals[id].name, [])
  }

  var reasons = List<Reason>()
  if catalog.hidden.has(item) { reasons.push(:hidden_by_hand) }
  unusable = needs.filter(id => not is_usable(catalog, id))
  if unusable.size > 0 {
    reasons.push(:missing_ingredients(Missing { ingredients: unusable }))
  }

  if item is :dish(id) {
    for group, choice in catalog.dishes[id].choices {
      left = options_left(catalog, group)
      unavailable = not_among(catalog.groups[group].options.keys(), left)
      short = ShortGroup { group, needed: choice.min, left: left.size, unavailable }
      if short.left < short.needed { reasons.push(:too_few_options(short)) }
    }
  }

  if item is :meal(id) {
    for key, course in catalog.meals[id].courses {
      left = dishes_left(catalog, course)
      var short = ShortCourse {
        course: key,
        needed: course.choice.min,
        left: left.size,
        unavailable: [],
        deleted: [],
      }

      for dish in not_among(course.dishes.keys(), left) {
        if catalog.dishes.has(dish) {
          short.unavailable.push(dish)
        } else {
          short.deleted.push(dish)
        }
      }

      if short.left < short.needed { reasons.push(:too_few_dishes(short)) }
    }
  }

  if item is :meal(id) and is_optional_with_nothing_to_pick(catalog, id) {
    var empty = EmptyMeal { unavailable: [], deleted: [] }
    for _, course in catalog.meals[id].courses {
      for dish in not_among(course.dishes.keys(), dishes_left(catalog, course)) {
        edit named = if catalog.dishes.has(dish) { empty.unavailable } else { empty.deleted }
        if not named.has(dish) { named.push(dish) }
      }
    }

    reasons.push(:no_dishes_left(empty))
  }

  Absence { item, name, reasons }
}

fn unmet(catalog: Catalog, id: Id) -> List<Need> {
  catalog.ingredients[id].made_from.filter(need => need.all(part => not is_usable(catalog, part)))
}

// Whether following unmet needs down from the ingredient comes to `target`.
fn is_below(catalog: Catalog, id: Id, target: Id) -> Bool {
  unmet(catalog, id)
    .any(need => need.any(part => part == target or is_below(catalog, part, target)))
}

fn cannot_make(catalog: Catalog) -> List<Shortage> {
  ids = catalog.ingredients.keys()
  ids.filter(id => not catalog.batches.has(id) and unmet(catalog, id).size > 0).map(id => Shortage {
    id,
    unmet: unmet(catalog, id),
    waiting_for: ids.filter(part => not catalog.in_stock.has(part) and is_below(catalog, id, part)),
  })
}

pub fn report(catalog: Catalog) -> Report {
  Report {
    gone_ingredients: catalog.ingredients.keys().filter(id => not catalog.in_stock.has(id)),
    batches: catalog.ingredients.keys().filter(id => catalog.batches.has(id)),
    cannot_make: cannot_make(catalog),
    off_menu: lowest_prices(catalog)
      .filter_map((item, cents) => if cents is none { absence(catalog, item) } else { none }),
  }
}

fn on_menu(catalog: Catalog) -> Map<Item, Int> {
  Map.of_pairs(lowest_prices(catalog).filter_map((item, cents) => (item, try cents)))
}

pub fn changes(before: Catalog, after: Catalog) -> Changes {
  (earlier, later) = (on_menu(before), on_menu(after))
  var told = Changes { taken_off: earlier.keys().filter(item => not later.has(item)) }
  for item, now_cents in later {
    was_cents = earlier.get(item) else {
      told.brought_back.push(item)
      continue
    }

    if item is :option(_, _) { continue }
    if was_cents != now_cents { told.prices.push(PriceChange { item, was_cents, now_cents }) }
    were_ticked = defaults(before, item)
    for choice, now in defaults(after, item) {
      was = were_ticked.get(choice) else continue
      if was.sorted() != now.sorted() {
        told.defaults.push(DefaultsChange { item, choice, was, now })
      }
    }
  }

  told
}
