import keys
import server/scenarios { anonymous }
import ./helpers { open_diner, server_keys, with_server }

with scenarios
with keys.Keys, KeyChecks = server_keys()

const path: Str = "/restaurants/diner/menu"

test "anyone can read a menu" {
  with_server(() => {
    _ = open_diner()
    read = anonymous().get(path)
    expect read.json_at("dishes.0")
      == `{"id":"burger","name":"Burger","from_cents":1000,"price_cents":900,"choices":[`
        + `{"group":"sides","min":1,"max":1,"defaults":["fries"]},`
        + `{"group":"toppings","min":0,"max":2,"defaults":[]}]}`
    expect read.json_at("meals.1")
      == `{"id":"supper","name":"Supper","from_cents":700,"price_cents":700,"courses":[`
        + `{"id":"main","name":"Main","min":1,"max":1,"defaults":["soup"],`
        + `"dishes":[{"id":"soup","supplement_cents":0}]}]}`
    expect read.json_at("groups.0.options.1") == `{"id":"slaw","name":"Slaw","price_cents":150}`
    expect anonymous().get("/restaurants/nowhere/menu").status() == 404
  })
}

test "the suggested orders can be quoted, and the cheapest costs the starting price" {
  with_server(() => {
    _ = open_diner()
    for (item, cheapest, defaults) in [("dishes/steak", 2050, 2275), ("meals/lunch", 1720, 1975)] {
      suggested = anonymous().get("{path}/{item}/orders")
      for (preset, cents) in [("cheapest", cheapest), ("defaults", defaults)] {
        quote = anonymous().post("{path}/{item}/quote", suggested.json_at(preset))
        expect quote.int_at("total_cents") == cents
      }
    }

    expect anonymous().get("{path}/dishes/pie/orders").status() == 404
  })
}

test "a refused order says what's wrong with it" {
  with_server(() => {
    _ = open_diner()
    refused = anonymous().post("{path}/dishes/steak/quote", `{"picks":{"sides":["slaw"]}}`)
    expect refused.status() == 422
    expect refused.text_at("code") == "too_few" and refused.text_at("field") == "sides"

    twice = `{"picks":{"main":{"soup":{},"soup":{}}}}`
    expect anonymous().post("{path}/meals/supper/quote", twice).status() == 400
  })
}
