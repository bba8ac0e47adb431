// What anyone may see: the menu, and what an order would cost. It has nothing about ingredients, or
// about what's off the menu.
import error
import json { Json }
import server/db { Tx }
import server/http
import server/verbs { Verbs }
import ./access { Guest }
import ./loading
import ./menu { Menu }
import ./names { Id }
import ./orders { MealPicks, Picks }
import ./quotes { Quote }
import ./views { MenuView, view_menu }

// A restaurant's own website calls these from its guests' browsers.
pub fn add_routes(edit router: http.Router<Text>) {
  router.any_origin(open => {
    open.query("GET /restaurants/:restaurant/menu", show_menu)
    open.query("GET /restaurants/:restaurant/menu/dishes/:id/orders", show_dish_orders)
    open.query("GET /restaurants/:restaurant/menu/meals/:id/orders", show_meal_orders)
    open.query("POST /restaurants/:restaurant/menu/dishes/:id/quote", show_dish_quote)
    open.query("POST /restaurants/:restaurant/menu/meals/:id/quote", show_meal_quote)
  })
}

// ## The menu

fn show_menu(guest: Guest, edit tx: Tx) -> MenuView {
  view_menu(guest.restaurant_name, loading.load(guest.reader(), edit tx))
}

// ## Orders

data DishOrder is Json { picks: Picks = Map() }
data MealOrder is Json { picks: MealPicks = Map() }

// Each can be sent for a quote as it is.
data DishOrders is Json { cheapest: DishOrder, defaults: DishOrder }
data MealOrders is Json { cheapest: MealOrder, defaults: MealOrder }

fn show_dish_orders(guest: Guest, edit tx: Tx, id: Id) -> DishOrders {
  shown = Menu(loading.load(guest.reader(), edit tx))
  listing = shown.dishes.get(id) else fail error.not_found()
  DishOrders {
    cheapest: DishOrder { picks: listing.cheapest },
    defaults: DishOrder { picks: listing.defaults },
  }
}

fn show_meal_orders(guest: Guest, edit tx: Tx, id: Id) -> MealOrders {
  shown = Menu(loading.load(guest.reader(), edit tx))
  meal = shown.meals.get(id) else fail error.not_found()
  MealOrders {
    cheapest: MealOrder { picks: shown.meal_order(meal, :cheapest) },
    defaults: MealOrder { picks: shown.meal_order(meal, :defaults) },
  }
}

fn show_dish_quote(guest: Guest, edit tx: Tx, id: Id, order: DishOrder) -> Quote {
  quotes.quote_dish(loading.load(guest.reader(), edit tx), id, order.picks)
}

fn show_meal_quote(guest: Guest, edit tx: Tx, id: Id, order: MealOrder) -> Quote {
  quotes.quote_meal(loading.load(guest.reader(), edit tx), id, order.picks)
}
