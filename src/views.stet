// The menu as guests read it.
import json { Json }
import ./catalog { Catalog }
import ./menu { ListedMeal, Listing, Menu }
import ./names { Id }
import ./picking { Offers }

pub data MenuView is Json {
  name: Text,
  dishes: List<DishView>,
  meals: List<MealView>,
  groups: List<GroupView>,
}

pub data DishView {
  id: Id,
  name: Text,
  from_cents: Int,
  price_cents: Int,
  choices: List<ChoiceView>,
}

pub data ChoiceView { group: Id, min: Int, max: Int, defaults: List<Id> }

pub data MealView {
  id: Id,
  name: Text,
  from_cents: Int,
  price_cents: Int,
  courses: List<CourseView>,
}

pub data CourseView {
  id: Id,
  name: Text,
  min: Int,
  max: Int,
  defaults: List<Id>,
  dishes: List<ServingView>,
}

pub data ServingView { id: Id, supplement_cents: Int }

pub data GroupView { id: Id, name: Text, options: List<OptionView> }
pub data OptionView { id: Id, name: Text, price_cents: Int }

// It leaves out an optional choice that has nothing left, and a group that no listed dish uses.
pub fn view_menu(name: Str, catalog: Catalog) -> MenuView {
  shown = Menu(catalog)
  dishes = shown.dishes.map((id, listing) => view_dish(catalog, shown, id, listing))
  meals = shown.meals.map((id, meal) => view_meal(catalog, id, meal))
  used = Set.of(dishes.flat_map(dish => dish.choices.map(choice => choice.group)))
  groups = shown.options.filter_map((id, offers) => {
    if used.has(id) { view_group(catalog, id, offers) } else { none }
  })

  MenuView { name, dishes, meals, groups }
}

fn view_dish(catalog: Catalog, shown: Menu, id: Id, listing: Listing) -> DishView {
  dish = catalog.dishes[id]
  choices = dish.choices.filter_map((group, choice) => {
    if shown.options[group].is_empty() { return none }
    ChoiceView { group, min: choice.min, max: choice.max, defaults: listing.defaults[group] }
  })

  DishView {
    id,
    name: dish.name,
    from_cents: listing.from_cents,
    price_cents: dish.price_cents,
    choices,
  }
}

fn view_meal(catalog: Catalog, id: Id, listed: ListedMeal) -> MealView {
  meal = catalog.meals[id]
  courses = meal.courses.filter_map((key, course) => {
    dishes = listed.courses[key].map((dish, _) => {
      ServingView { id: dish, supplement_cents: course.dishes[dish].supplement_cents }
    })

    if dishes.is_empty() { return none }
    CourseView {
      id: key,
      name: course.name,
      min: course.choice.min,
      max: course.choice.max,
      defaults: listed.listing.defaults[key],
      dishes,
    }
  })

  MealView {
    id,
    name: meal.name,
    from_cents: listed.listing.from_cents,
    price_cents: meal.price_cents,
    courses,
  }
}

fn view_group(catalog: Catalog, id: Id, offers: Offers) -> GroupView {
  group = catalog.groups[id]
  options = offers.map((option, price_cents) => {
    OptionView { id: option, name: group.options[option].name, price_cents }
  })

  GroupView { id, name: group.name, options }
}
