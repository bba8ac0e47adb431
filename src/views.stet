// The menu as guests read it.
import json { Json }
import ./catalog { Catalog, Choice, Course, Dish }
import ./menu { ListedMeal, Listing, Menu }
import ./names { Id }
import ./orders {
  MealPicks, Picks, are_default_options, dish_price, is_available, is_served, is_valid_choice,
  is_valid_dish, is_valid_meal, meal_price, option_in,
}
import ./picking { Offers }

pub data MenuView is Json {
  name: Text,
  dishes: List<DishView>,
  meals: List<MealView>,
  groups: List<GroupView>,
}

pub data DishView {
  id: Id,
  name: Text,
  from_cents: Int,
  price_cents: Int,
  choices: List<ChoiceView>,
}

pub data ChoiceView { group: Id, min: Int, max: Int, defaults: List<Id> }

pub data MealView {
  id: Id,
  name: Text,
  from_cents: Int,
  price_cents: Int,
  courses: List<CourseView>,
}

pub data CourseView {
  id: Id,
  name: Text,
  min: Int,
  max: Int,
  defaults: List<Id>,
  dishes: List<ServingView>,
}

pub data ServingView { id: Id, supplement_cents: Int }

pub data GroupView { id: Id, name: Text, options: List<OptionView> }
pub data OptionView { id: Id, name: Text, price_cents: Int }

// ## What it promises

pub spec fn is_true_of_dish(catalog: Catalog, view: DishView) -> Bool {
  opaque
  dish = catalog.dishes.get(view.id) else return false
  view.name == dish.name
    and view.price_cents == dish.price_cents
    and is_dish_from(catalog, view.id, view.from_cents)
    and (every shown in view.choices { is_true_of_choice(catalog, dish, shown) })
    and every group, choice in dish.choices {
      can_leave_out_choice(catalog, group, choice)
        or any shown in view.choices { shown.group == group }
    }
}

// It's optional, and nothing is left to pick.
pub spec fn can_leave_out_choice(catalog: Catalog, group: Id, choice: Choice) -> Bool {
  opaque
  choice.min == 0 and every id: Id { not is_available(catalog, group, id) }
}

// Some valid order costs just that, and none costs less.
pub spec fn is_dish_from(catalog: Catalog, id: Id, cents: Int) -> Bool {
  (any picks: Picks {
    is_valid_dish(catalog, id, picks) and dish_price(catalog, id, picks) == cents
  })
    and every picks: Picks {
      if is_valid_dish(catalog, id, picks) { cents <= dish_price(catalog, id, picks) }
    }
}

pub spec fn is_true_of_choice(catalog: Catalog, dish: Dish, view: ChoiceView) -> Bool {
  opaque
  choice = dish.choices.get(view.group) else return false
  view.min == choice.min
    and view.max == choice.max
    and is_valid_choice(catalog, view.group, choice, view.defaults)
    and are_default_options(catalog, view.group, choice, view.defaults)
}

pub spec fn is_true_of_meal(catalog: Catalog, view: MealView) -> Bool {
  opaque
  meal = catalog.meals.get(view.id) else return false
  view.name == meal.name
    and view.price_cents == meal.price_cents
    and no_order_is_under(catalog, view.id, view.from_cents)
    and (every shown in view.courses {
      meal.courses.get(shown.id) is some(course) and is_true_of_course(catalog, course, shown)
    })
    and every key, course in meal.courses {
      can_leave_out_course(catalog, course) or any shown in view.courses { shown.id == key }
    }
}

// The same for one course. Its meal may still have something to pick in another.
pub spec fn can_leave_out_course(catalog: Catalog, course: Course) -> Bool {
  opaque
  course.choice.min == 0 and every id: Id { not is_served(catalog, course, id) }
}

pub spec fn no_order_is_under(catalog: Catalog, id: Id, cents: Int) -> Bool {
  every order: MealPicks {
    if is_valid_meal(catalog, id, order) { cents <= meal_price(catalog, id, order) }
  }
}

pub spec fn is_priced_as(shown: Menu, view: MealView) -> Bool {
  shown.meals.get(view.id) is some(meal) and meal.listing.from_cents == view.from_cents
}

pub spec fn is_true_of_course(catalog: Catalog, course: Course, view: CourseView) -> Bool {
  opaque
  view.name == course.name
    and view.min == course.choice.min
    and view.max == course.choice.max
    and lists_dishes(catalog, course, view.dishes)
    and menu.keeps_course_defaults(catalog, course, view.defaults)
}

// Just the course's dishes that can be ordered, each with its supplement.
pub spec fn lists_dishes(catalog: Catalog, course: Course, dishes: [ServingView]) -> Bool {
  (every shown in dishes {
    is_served(catalog, course, shown.id)
      and course.dishes.get(shown.id)?.supplement_cents == shown.supplement_cents
  })
    and every id: Id {
      if is_served(catalog, course, id) {
        any shown in dishes { shown.id == id }
      }
    }
}

// Just the group's available options, each with its price.
pub spec fn is_true_of_group(catalog: Catalog, view: GroupView) -> Bool {
  opaque
  catalog.groups.get(view.id) is some(group)
    and view.name == group.name
    and (every shown in view.options {
      is_available(catalog, view.id, shown.id)
        and option_in(catalog, view.id, shown.id) is some(option)
        and shown.name == option.name
        and shown.price_cents == option.price_cents
    })
    and every id: Id {
      if is_available(catalog, view.id, id) {
        any shown in view.options { shown.id == id }
      }
    }
}

// ## Making it

// It leaves out an optional choice that has nothing left, and a group that no listed dish uses.
pub fn view_menu(name: Str, catalog: Catalog) -> MenuView {
  claim every dish in result.dishes { is_true_of_dish(catalog, dish) }
  claim every meal in result.meals { is_true_of_meal(catalog, meal) }
  claim every group in result.groups { is_true_of_group(catalog, group) }

  // A meal's starting price is that of the order that guests are offered as its cheapest.
  claim if Menu(catalog) returns listed {
    every meal in result.meals { is_priced_as(listed, meal) }
  }

  // Whatever can be ordered is there, along with the options for each of its choices.
  claim every id: Id {
    if orders.has_valid_order(catalog, id) {
      any dish in result.dishes { dish.id == id }
    }
  }

  claim every id: Id {
    every order: MealPicks {
      if is_valid_meal(catalog, id, order) {
        any meal in result.meals { meal.id == id }
      }
    }
  }

  claim every dish in result.dishes {
    every choice in dish.choices {
      any group in result.groups { group.id == choice.group }
    }
  }

  shown = Menu(catalog)
  dishes = view_dishes(catalog, shown)
  groups = view_groups(catalog, shown, used_groups(dishes))
  MenuView { name, dishes, meals: view_meals(catalog, shown), groups }
}

fn view_dishes(catalog: Catalog, shown: Menu) -> List<DishView> {
  proved require menu.are_options_right(catalog, shown.options)
  proved require menu.are_dishes_right(catalog, shown.dishes)
  claim every view in result {
    is_true_of_dish(catalog, view) and has_known_groups(shown, view)
  }

  claim every id, _ in shown.dishes {
    any view in result { view.id == id }
  }

  var views = List<DishView>()
  for id, listing in shown.dishes {
    invariant every view in views {
      is_true_of_dish(catalog, view) and has_known_groups(shown, view)
    }

    invariant every done, _ in shown.dishes {
      _rest.has(done) or any view in views { view.id == done }
    }

    prove catalog.dishes.has(id)
    prove menu.is_lowest_for_dish(catalog, id, shown.dishes.get(id))
    views.push(view_dish(catalog, shown, id, listing))
  }

  views
}

spec fn has_known_groups(shown: Menu, view: DishView) -> Bool {
  every choice in view.choices { shown.options.has(choice.group) }
}

fn view_dish(catalog: Catalog, shown: Menu, id: Id, listing: Listing) -> DishView {
  proved require menu.are_options_right(catalog, shown.options)
  proved require menu.can_order_dish(catalog, id, listing)
    and menu.keeps_dish_defaults(catalog, id, listing)
  proved require menu.is_lowest_for_dish(catalog, id, listing)
  claim result.id == id and is_true_of_dish(catalog, result) and has_known_groups(shown, result)

  dish = catalog.dishes[id]
  var choices = List<ChoiceView>()
  for group, _ in dish.choices {
    invariant every view in choices {
      shown.options.has(view.group) and is_true_of_choice(catalog, dish, view)
    }

    invariant every done, choice in dish.choices {
      _rest.has(done)
        or can_leave_out_choice(catalog, done, choice)
        or any view in choices { view.group == done }
    }

    if view_choice(catalog, shown, dish, group, listing.defaults[group]) is some(view) {
      choices.push(view)
    }
  }

  DishView {
    id,
    name: dish.name,
    from_cents: listing.from_cents,
    price_cents: dish.price_cents,
    choices,
  }
}

fn view_choice(
  catalog: Catalog,
  shown: Menu,
  dish: Dish,
  group: Id,
  defaults: [Id],
) -> ChoiceView? {
  proved require menu.are_options_right(catalog, shown.options) and dish.choices.has(group)
  proved require is_valid_choice(catalog, group, dish.choices[group], defaults)
  proved require are_default_options(catalog, group, dish.choices[group], defaults)
  claim if result is some(view) {
    view.group == group and shown.options.has(group) and is_true_of_choice(catalog, dish, view)
  } else {
    can_leave_out_choice(catalog, group, dish.choices[group])
  }

  if shown.options[group].is_empty() { return none }
  choice = dish.choices[group]
  ChoiceView { group, min: choice.min, max: choice.max, defaults }
}

fn view_meals(catalog: Catalog, shown: Menu) -> List<MealView> {
  proved require menu.are_meals_right(catalog, shown.dishes, shown.meals)
  claim every view in result { is_true_of_meal(catalog, view) and is_priced_as(shown, view) }
  claim every id, _ in shown.meals {
    any view in result { view.id == id }
  }

  var views = List<MealView>()
  for id, meal in shown.meals {
    invariant every view in views { is_true_of_meal(catalog, view) and is_priced_as(shown, view) }
    invariant every done, _ in shown.meals {
      _rest.has(done) or any view in views { view.id == done }
    }

    prove catalog.meals.has(id)
    prove menu.is_lowest_for_meal(catalog, id, shown.meals.get(id))
    views.push(view_meal(catalog, id, meal))
  }

  views
}

fn view_meal(catalog: Catalog, id: Id, listed: ListedMeal) -> MealView {
  proved require no_order_is_under(catalog, id, listed.listing.from_cents)
  proved require menu.keeps_meal_defaults(catalog, id, listed.listing)
    and menu.are_courses_served(catalog, id, listed.courses)
  claim result.id == id and is_true_of_meal(catalog, result)
  claim result.from_cents == listed.listing.from_cents

  meal = catalog.meals[id]
  var courses = List<CourseView>()
  for key, course in meal.courses {
    invariant every view in courses {
      meal.courses.get(view.id) is some(its) and is_true_of_course(catalog, its, view)
    }

    invariant every done, its in meal.courses {
      _rest.has(done)
        or can_leave_out_course(catalog, its)
        or any view in courses { view.id == done }
    }

    defaults = listed.listing.defaults[key]
    if view_course(catalog, key, course, listed.courses[key], defaults) is some(view) {
      courses.push(view)
    }
  }

  MealView {
    id,
    name: meal.name,
    from_cents: listed.listing.from_cents,
    price_cents: meal.price_cents,
    courses,
  }
}

fn view_course(
  catalog: Catalog,
  id: Id,
  course: Course,
  offers: Offers,
  defaults: [Id],
) -> CourseView? {
  proved require menu.is_course_served(catalog, course, offers)
  proved require menu.keeps_course_defaults(catalog, course, defaults)
  claim if result is some(view) {
    view.id == id and is_true_of_course(catalog, course, view)
  } else {
    can_leave_out_course(catalog, course)
  }

  if offers.is_empty() { return none }
  dishes = offers.map((dish, _) => {
    ServingView { id: dish, supplement_cents: course.dishes[dish].supplement_cents }
  })

  choice = course.choice
  CourseView { id, name: course.name, min: choice.min, max: choice.max, defaults, dishes }
}

fn used_groups(dishes: [DishView]) -> Set<Id> {
  claim every dish in dishes {
    every choice in dish.choices { result.has(choice.group) }
  }

  var used = Set<Id>()
  for dish in dishes {
    for choice in dish.choices { used.add(choice.group) }
  }

  used
}

fn view_groups(catalog: Catalog, shown: Menu, used: Set<Id>) -> List<GroupView> {
  proved require menu.are_options_right(catalog, shown.options)
  claim every view in result { is_true_of_group(catalog, view) }
  claim every id, _ in shown.options {
    not used.has(id) or any view in result { view.id == id }
  }

  var views = List<GroupView>()
  for id, offers in shown.options {
    if used.has(id) { views.push(view_group(catalog, id, offers)) }
  }

  views
}

fn view_group(catalog: Catalog, id: Id, offers: Offers) -> GroupView {
  proved require menu.are_offers_right(catalog, id, offers)
  claim result.id == id and is_true_of_group(catalog, result)

  group = catalog.groups[id]
  options = offers.map((option, price_cents) => {
    OptionView { id: option, name: group.options[option].name, price_cents }
  })

  GroupView { id, name: group.name, options }
}
