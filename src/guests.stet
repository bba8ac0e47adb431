// What anyone may see: the menu, and what an order would cost. It has nothing about ingredients, or
// about what's off the menu.
import error
import json { Json }
import server/db { Tx }
import server/http
import server/verbs { Verbs }
import ./access { Guest }
import ./catalog { Catalog }
import ./loading
import ./menu { Menu }
import ./names { Id }
import ./orders { MealPicks, Picks, Refusal }
import ./views { MenuView, view_menu }

// A restaurant's own website calls these from its guests' browsers.
pub fn add_routes(edit router: http.Router<Text>) {
  router.any_origin(open => {
    open.query("GET /restaurants/:restaurant/menu", show_menu)
    open.query("GET /restaurants/:restaurant/menu/dishes/:id/orders", show_dish_orders)
    open.query("GET /restaurants/:restaurant/menu/meals/:id/orders", show_meal_orders)
    open.query("POST /restaurants/:restaurant/menu/dishes/:id/quote", quote_dish)
    open.query("POST /restaurants/:restaurant/menu/meals/:id/quote", quote_meal)
  })
}

// ## The menu

fn show_menu(guest: Guest, edit tx: Tx) -> MenuView {
  view_menu(guest.restaurant_name, loading.load(guest.reader(), edit tx))
}

// ## Orders

data DishOrder is Json { picks: Picks = Map() }
data MealOrder is Json { picks: MealPicks = Map() }

// Each can be sent for a quote as it is.
data DishOrders is Json { cheapest: DishOrder, defaults: DishOrder }
data MealOrders is Json { cheapest: MealOrder, defaults: MealOrder }

fn show_dish_orders(guest: Guest, edit tx: Tx, id: Id) -> DishOrders {
  shown = Menu(loading.load(guest.reader(), edit tx))
  listing = shown.dishes.get(id) else fail error.not_found()
  DishOrders {
    cheapest: DishOrder { picks: listing.cheapest },
    defaults: DishOrder { picks: listing.defaults },
  }
}

fn show_meal_orders(guest: Guest, edit tx: Tx, id: Id) -> MealOrders {
  shown = Menu(loading.load(guest.reader(), edit tx))
  meal = shown.meals.get(id) else fail error.not_found()
  MealOrders {
    cheapest: MealOrder { picks: shown.meal_order(meal, :cheapest) },
    defaults: MealOrder { picks: shown.meal_order(meal, :defaults) },
  }
}

data Quote is Json { total_cents: Int }

fn quote_dish(guest: Guest, edit tx: Tx, id: Id, order: DishOrder) -> Quote {
  price_dish(loading.load(guest.reader(), edit tx), id, order.picks)
}

fn quote_meal(guest: Guest, edit tx: Tx, id: Id, order: MealOrder) -> Quote {
  price_meal(loading.load(guest.reader(), edit tx), id, order.picks)
}

fn price_dish(catalog: Catalog, id: Id, picks: Picks) -> Quote {
  claim succeeds == orders.is_valid_dish(catalog, id, picks)
  claim if succeeds { result.total_cents == orders.dish_price(catalog, id, picks) }

  total_cents = orders.quote_dish(catalog, id, picks) catch refusal {
    fail refuse(if Menu(catalog).dishes.has(id) { refusal } else { unavailable(id) })
  }

  Quote { total_cents }
}

fn price_meal(catalog: Catalog, id: Id, picks: MealPicks) -> Quote {
  claim succeeds == orders.is_valid_meal(catalog, id, picks)
  claim if succeeds { result.total_cents == orders.meal_price(catalog, id, picks) }

  total_cents = orders.quote_meal(catalog, id, picks) catch refusal {
    shown = Menu(catalog)
    if not shown.meals.has(id) { fail refuse(unavailable(id)) }
    dishes = picks.values().flat_map(course => course.keys())
    if dishes.first_where(dish => not shown.dishes.has(dish)) is some(dish) {
      fail refuse(unavailable(dish))
    }

    fail refuse(refusal)
  }

  Quote { total_cents }
}

// All that's said of an item that's off the menu. Any other problem would show that it exists.
fn unavailable(id: Id) -> Refusal { Refusal { problem: :unavailable, at: id } }

fn refuse(refusal: Refusal) -> error.Error {
  error.with_field(error.new(422, "That can't be ordered.", code: "{refusal.problem}"), refusal.at)
}
