// What anyone may see: the menu, and what an order would cost. It has nothing about ingredients, or
// about what's off the menu.
import error
import json { Json }
import server/db { Tx }
import server/http
import server/verbs { Verbs }
import ./access { Guest }
import ./loading
import ./menu { Menu }
import ./names { Id }
import ./orders { MealPicks, Picks, Refusal }
import ./views { MenuView, view_menu }

pub fn add_routes(edit router: http.Router<Text>) {
  router.query("GET /restaurants/:restaurant/menu", show_menu)
  router.query("GET /restaurants/:restaurant/menu/dishes/:id/orders", show_dish_orders)
  router.query("GET /restaurants/:restaurant/menu/meals/:id/orders", show_meal_orders)
  router.query("POST /restaurants/:restaurant/menu/dishes/:id/quote", quote_dish)
  router.query("POST /restaurants/:restaurant/menu/meals/:id/quote", quote_meal)
}

// ## The menu

fn show_menu(guest: Guest, edit tx: Tx) -> MenuView {
  view_menu(guest.restaurant_name, loading.load(guest.reader(), edit tx))
}

// ## Orders

data DishOrder is Json { picks: Picks = Map() }
data MealOrder is Json { picks: MealPicks = Map() }

// Each can be sent for a quote as it is.
data DishOrders is Json { cheapest: DishOrder, defaults: DishOrder }
data MealOrders is Json { cheapest: MealOrder, defaults: MealOrder }

fn show_dish_orders(guest: Guest, edit tx: Tx, id: Id) -> DishOrders {
  shown = Menu(loading.load(guest.reader(), edit tx))
  listing = shown.dishes.get(id) else fail error.not_found()
  DishOrders {
    cheapest: DishOrder { picks: listing.cheapest },
    defaults: DishOrder { picks: listing.defaults },
  }
}

fn show_meal_orders(guest: Guest, edit tx: Tx, id: Id) -> MealOrders {
  shown = Menu(loading.load(guest.reader(), edit tx))
  meal = shown.meals.get(id) else fail error.not_found()
  MealOrders {
    cheapest: MealOrder { picks: shown.meal_order(meal, :cheapest) },
    defaults: MealOrder { picks: shown.meal_order(meal, :defaults) },
  }
}

data Quote is Json { total_cents: Int }

fn quote_dish(guest: Guest, edit tx: Tx, id: Id, order: DishOrder) -> Quote {
  stored = loading.load(guest.reader(), edit tx)
  total_cents = orders.quote_dish(stored, id, order.picks) catch refusal { fail refuse(refusal) }
  Quote { total_cents }
}

fn quote_meal(guest: Guest, edit tx: Tx, id: Id, order: MealOrder) -> Quote {
  stored = loading.load(guest.reader(), edit tx)
  total_cents = orders.quote_meal(stored, id, order.picks) catch refusal { fail refuse(refusal) }
  Quote { total_cents }
}

fn refuse(refusal: Refusal) -> error.Error {
  error.with_field(error.new(422, "That can't be ordered.", code: "{refusal.problem}"), refusal.at)
}
