import json
import ./diner

// The dishes on the menu, with their starting prices.
fn dish_prices(menu: Menu) -> List<(Text, Int)> {
  menu.dishes.map((id, listing) => (id, listing.from_cents))
}

test "a starting price has the cheapest required options, and no optional ones" {
  menu = Menu(diner.catalog())
  expect dish_prices(menu) == [("burger", 1000), ("steak", 2050), ("soup", 500)]
  expect menu.dishes["steak"].cheapest["sides"] == ["fries", "slaw"]
  expect menu.dishes["steak"].defaults["sides"] == ["hash", "slaw"]
}

test "one ingredient changes a default and a price, and hides only what can't be filled" {
  menu = Menu(diner.catalog(gone: ["potato"]))
  expect menu.options["sides"].keys() == ["slaw"]
  expect dish_prices(menu) == [("burger", 1050), ("soup", 500)]
  expect menu.dishes["burger"].defaults["sides"] == ["slaw"]
}

test "an optional group can run out without hiding its dish" {
  expect Menu(diner.catalog(gone: ["cheddar", "bacon"])).dishes["burger"].from_cents == 1000
}

test "what's hidden by hand is off the menu, though it's in stock" {
  var catalog = diner.catalog()
  catalog.hidden.extend([:dish("soup"), :option("sides", "fries")])
  expect dish_prices(Menu(catalog)) == [("burger", 1050), ("steak", 2275)]
}

fn meal_prices(menu: Menu) -> List<(Text, Int)> {
  menu.meals.map((id, meal) => (id, meal.listing.from_cents))
}

test "a meal's cheapest dish is judged with the options that it requires" {
  // The steak has no supplement, but needs two sides.
  menu = Menu(diner.catalog())
  expect meal_prices(menu) == [("lunch", 1720), ("supper", 700)]
  expect json.encode(menu.meal_order(menu.meals["lunch"], :cheapest))
    == `{"starter":{},"main":{"burger":{"sides":["fries"],"toppings":[]}}}`
  expect json.encode(menu.meal_order(menu.meals["lunch"], :defaults))
    == `{"starter":{},"main":{"steak":{"sides":["hash","slaw"]}}}`
}

test "an ingredient is followed through options and dishes into meals" {
  menu = Menu(diner.catalog(gone: ["potato"]))
  expect meal_prices(menu) == [("lunch", 1770), ("supper", 700)]
  expect menu.meals["lunch"].listing.defaults["main"] == ["burger"]
  expect meal_prices(Menu(diner.catalog(gone: ["potato", "cabbage"]))) == [("supper", 700)]
}

test "a deleted dish only hides the meals that can't do without it" {
  var catalog = diner.catalog()
  _ = catalog.dishes.swap_remove("soup")
  expect meal_prices(Menu(catalog)) == [("lunch", 1720)]
}
