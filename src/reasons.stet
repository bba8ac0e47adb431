// Tells staff why things are off the menu.
import json { Json }
import ./catalog { Catalog, Dish, Item, Meal }
import ./menu { Menu }
import ./names { Id }

pub data Report is Json { gone_ingredients: List<Id>, off_menu: List<Absence> }

// It has every reason, so that mending one doesn't just uncover the next.
pub data Absence { item: Item, name: Text, reasons: List<Reason> }

pub type Reason =
  | hidden_by_hand
  | missing_ingredients(Missing)
  | too_few_options(ShortGroup)
  | too_few_dishes(ShortCourse)

pub Reason is Json { tag = :member("reason") }

pub data Missing { ingredients: List<Id> }

// Whatever is `unavailable` has an Absence of its own in the same report.
pub data ShortGroup { group: Id, needed: Int, left: Int, unavailable: List<Id> }

pub data ShortCourse {
  course: Id,
  needed: Int,
  left: Int,
  unavailable: List<Id>,
  deleted: List<Id>,
}

pub fn report(catalog: Catalog) -> Report {
  shown = Menu(catalog)
  Report {
    gone_ingredients: catalog.ingredients.keys().filter(id => not catalog.in_stock.has(id)),
    off_menu: catalog.items()
      .filter(item => not shown.has(item))
      .map(item => explain(catalog, shown, item)),
  }
}

fn explain(catalog: Catalog, shown: Menu, item: Item) -> Absence {
  by_hand: List<Reason> = if catalog.hidden.has(item) { [:hidden_by_hand] } else { [] }
  match item {
    :option(group, id) => {
      option = catalog.groups[group].options[id]
      Absence { item, name: option.name, reasons: by_hand + missing(catalog, option.ingredients) }
    }
    :dish(id) => {
      dish = catalog.dishes[id]
      reasons = by_hand + missing(catalog, dish.ingredients) + short_groups(catalog, shown, dish)
      Absence { item, name: dish.name, reasons }
    }
    :meal(id) => {
      meal = catalog.meals[id]
      Absence { item, name: meal.name, reasons: by_hand + short_courses(catalog, shown, meal) }
    }
  }
}

fn missing(catalog: Catalog, needs: [Id]) -> List<Reason> {
  ingredients = needs.filter(id => not catalog.in_stock.has(id))
  if ingredients.is_empty() { [] } else { [:missing_ingredients(Missing { ingredients })] }
}

fn short_groups(catalog: Catalog, shown: Menu, dish: Dish) -> List<Reason> {
  dish.choices.filter_map((group, choice) => {
    offers = shown.options[group]
    if offers.size >= choice.min { return none }
    unavailable = catalog.groups[group].options.keys().filter(id => not offers.has(id))
    Reason.too_few_options(ShortGroup { group, needed: choice.min, left: offers.size, unavailable })
  })
}

fn short_courses(catalog: Catalog, shown: Menu, meal: Meal) -> List<Reason> {
  meal.courses.filter_map((key, course) => {
    off = course.dishes.keys().filter(id => not shown.dishes.has(id))
    left = course.dishes.size - off.size
    if left >= course.choice.min { return none }
    Reason.too_few_dishes(ShortCourse {
      course: key,
      needed: course.choice.min,
      left,
      unavailable: off.filter(id => catalog.dishes.has(id)),
      deleted: off.filter(id => not catalog.dishes.has(id)),
    })
  })
}
