import json
import ./diner

fn picks(text: Str) -> Picks { json.decode<Picks>(text) }

fn burger(order: Str) -> Int { add_up_dish(diner.catalog(), "burger", picks(order)) }

test "a dish costs its price and its options" {
  expect add_up_dish(diner.catalog(), "soup", Map()) == 500
  expect burger(`{"sides":["slaw"],"toppings":["bacon","cheese"]}`) == 1300
}

test "an order has to fit the dish's choices" {
  expect burger(`{}`) fails Refusal { problem: :too_few, at: "sides" }
  expect burger(`{"sides":["fries","slaw"]}`) fails Refusal { problem: :too_many, at: "sides" }
  expect burger(`{"sides":["cheese"]}`) fails Refusal { problem: :unavailable, at: "cheese" }
  expect burger(`{"sides":["fries"],"sauces":[]}`) fails Refusal { problem: :no_such_choice, .. }
  expect burger(`{"sides":["fries"],"toppings":["cheese","cheese"]}`) fails Refusal {
    problem: :picked_twice,
    at: "toppings",
  }
}

test "nothing that's gone or hidden can be ordered" {
  order = picks(`{"sides":["fries"]}`)
  expect add_up_dish(diner.catalog(["bun"]), "burger", order) fails Refusal { at: "burger", .. }
  expect add_up_dish(diner.catalog(["potato"]), "burger", order) fails Refusal { at: "fries", .. }

  var catalog = diner.catalog()
  catalog.hidden.add(:option("sides", "fries"))
  expect add_up_dish(catalog, "burger", order) fails Refusal { at: "fries", .. }
}

fn lunch(order: Str, gone: [Str] = []) -> Int {
  add_up_meal(diner.catalog(gone), "lunch", json.decode<MealPicks>(order))
}

test "a set meal costs its price, its supplements and its dishes' options" {
  expect lunch(`{"starter":{"soup":{}},"main":{"steak":{"sides":["fries","slaw"]}}}`) == 1750
  expect lunch(`{"main":{"burger":{"sides":["hash"],"toppings":["cheese"]}}}`) == 1995
}

test "a set meal's order has to fit its courses, and each dish's choices" {
  expect lunch(`{"starter":{"soup":{}}}`) fails Refusal { problem: :too_few, at: "main" }
  expect lunch(`{"main":{"soup":{}}}`) fails Refusal { problem: :unavailable, at: "soup" }
  expect lunch(`{"main":{"burger":{}}}`) fails Refusal { problem: :too_few, at: "sides" }
  expect lunch(`{"dessert":{}}`) fails Refusal { problem: :no_such_choice, at: "dessert" }
  expect lunch(`{"main":{"burger":{"sides":["slaw"]}}}`, gone: ["bun"]) fails Refusal {
    problem: :unavailable,
    at: "burger",
  }
}

// The code and the field of the 422 that a guest gets for this lunch.
fn refusal_of(order: Str, gone: [Str] = []) -> Text {
  courses = json.decode<MealPicks>(order)
  _ = quote_meal(diner.catalog(gone), "lunch", courses) catch error.Error(e) {
    return "{e.client_code()} {error.field_of(e)}"
  }

  panic("it was quoted")
}

test "a guest hears of a meal that's off, then of a dish that's off, and then of their own slip" {
  order = `{"dessert":{},"starter":{"soup":{}}}`
  expect refusal_of(order, gone: ["beef", "leek"]) == "unavailable lunch"
  expect refusal_of(order, gone: ["leek"]) == "unavailable soup"
  expect refusal_of(order) == "no_such_choice dessert"

  expect refusal_of(`{}`, gone: ["beef"]) == "unavailable lunch"
  expect refusal_of(`{}`) == "too_few main"
}
