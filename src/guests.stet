// What anyone may see: the menu, and what an order would cost. It has nothing about ingredients, or
// about what's off the menu.
import error
import json { Json }
import server/db { Tx }
import server/http
import server/verbs { Verbs }
import ./access { Guest }
import ./catalog { Catalog }
import ./loading
import ./menu { ListedMeal, Listing, Menu }
import ./names { Id }
import ./orders { MealPicks, Picks, Refusal }
import ./picking { Offers }

pub fn add_routes(edit router: http.Router<Text>) {
  router.query("GET /restaurants/:restaurant/menu", show_menu)
  router.query("GET /restaurants/:restaurant/menu/dishes/:id/orders", show_dish_orders)
  router.query("GET /restaurants/:restaurant/menu/meals/:id/orders", show_meal_orders)
  router.query("POST /restaurants/:restaurant/menu/dishes/:id/quote", quote_dish)
  router.query("POST /restaurants/:restaurant/menu/meals/:id/quote", quote_meal)
}

// ## The menu

pub data MenuView is Json {
  name: Text,
  dishes: List<DishView>,
  meals: List<MealView>,
  groups: List<GroupView>,
}

pub data DishView {
  id: Id,
  name: Text,
  from_cents: Int,
  price_cents: Int,
  choices: List<ChoiceView>,
}

pub data ChoiceView { group: Id, min: Int, max: Int, defaults: List<Id> }

pub data MealView {
  id: Id,
  name: Text,
  from_cents: Int,
  price_cents: Int,
  courses: List<CourseView>,
}

pub data CourseView {
  id: Id,
  name: Text,
  min: Int,
  max: Int,
  defaults: List<Id>,
  dishes: List<ServingView>,
}

pub data ServingView { id: Id, supplement_cents: Int }

pub data GroupView { id: Id, name: Text, options: List<OptionView> }
pub data OptionView { id: Id, name: Text, price_cents: Int }

fn show_menu(guest: Guest, edit tx: Tx) -> MenuView {
  view_menu(guest.restaurant_name, loading.load(guest.reader(), edit tx))
}

// It leaves out an optional choice that has nothing left, and a group that no listed dish uses.
fn view_menu(name: Str, catalog: Catalog) -> MenuView {
  shown = Menu(catalog)
  dishes = shown.dishes.map((id, listing) => view_dish(catalog, shown, id, listing))
  meals = shown.meals.map((id, meal) => view_meal(catalog, id, meal))
  used = Set.of(dishes.flat_map(dish => dish.choices.map(choice => choice.group)))
  groups = shown.options.filter_map((id, offers) => {
    if used.has(id) { view_group(catalog, id, offers) } else { none }
  })

  MenuView { name, dishes, meals, groups }
}

fn view_dish(catalog: Catalog, shown: Menu, id: Id, listing: Listing) -> DishView {
  dish = catalog.dishes[id]
  choices = dish.choices.filter_map((group, choice) => {
    if shown.options[group].is_empty() { return none }
    ChoiceView { group, min: choice.min, max: choice.max, defaults: listing.defaults[group] }
  })

  DishView {
    id,
    name: dish.name,
    from_cents: listing.from_cents,
    price_cents: dish.price_cents,
    choices,
  }
}

fn view_meal(catalog: Catalog, id: Id, listed: ListedMeal) -> MealView {
  meal = catalog.meals[id]
  courses = meal.courses.filter_map((key, course) => {
    dishes = listed.courses[key].map((dish, _) => {
      ServingView { id: dish, supplement_cents: course.dishes[dish].supplement_cents }
    })

    if dishes.is_empty() { return none }
    CourseView {
      id: key,
      name: course.name,
      min: course.choice.min,
      max: course.choice.max,
      defaults: listed.listing.defaults[key],
      dishes,
    }
  })

  MealView {
    id,
    name: meal.name,
    from_cents: listed.listing.from_cents,
    price_cents: meal.price_cents,
    courses,
  }
}

fn view_group(catalog: Catalog, id: Id, offers: Offers) -> GroupView {
  group = catalog.groups[id]
  options = offers.map((option, price_cents) => {
    OptionView { id: option, name: group.options[option].name, price_cents }
  })

  GroupView { id, name: group.name, options }
}

// ## Orders

data DishOrder is Json { picks: Picks = Map() }
data MealOrder is Json { picks: MealPicks = Map() }

// Each can be sent for a quote as it is.
data DishOrders is Json { cheapest: DishOrder, defaults: DishOrder }
data MealOrders is Json { cheapest: MealOrder, defaults: MealOrder }

fn show_dish_orders(guest: Guest, edit tx: Tx, id: Id) -> DishOrders {
  shown = Menu(loading.load(guest.reader(), edit tx))
  listing = shown.dishes.get(id) else fail error.not_found()
  DishOrders {
    cheapest: DishOrder { picks: listing.cheapest },
    defaults: DishOrder { picks: listing.defaults },
  }
}

fn show_meal_orders(guest: Guest, edit tx: Tx, id: Id) -> MealOrders {
  shown = Menu(loading.load(guest.reader(), edit tx))
  meal = shown.meals.get(id) else fail error.not_found()
  MealOrders {
    cheapest: MealOrder { picks: shown.meal_order(meal, :cheapest) },
    defaults: MealOrder { picks: shown.meal_order(meal, :defaults) },
  }
}

data Quote is Json { total_cents: Int }

fn quote_dish(guest: Guest, edit tx: Tx, id: Id, order: DishOrder) -> Quote {
  stored = loading.load(guest.reader(), edit tx)
  total_cents = orders.quote_dish(stored, id, order.picks) catch refusal { fail refuse(refusal) }
  Quote { total_cents }
}

fn quote_meal(guest: Guest, edit tx: Tx, id: Id, order: MealOrder) -> Quote {
  stored = loading.load(guest.reader(), edit tx)
  total_cents = orders.quote_meal(stored, id, order.picks) catch refusal { fail refuse(refusal) }
  Quote { total_cents }
}

fn refuse(refusal: Refusal) -> error.Error {
  error.with_field(error.new(422, "That can't be ordered.", code: "{refusal.problem}"), refusal.at)
}
