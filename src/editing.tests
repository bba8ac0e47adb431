import json
import keys
import server/scenarios
import ./diner
import ./helpers { open_diner, open_restaurant, server_keys, with_server }

with scenarios
with keys.Keys, KeyChecks = server_keys()

const path: Str = "/restaurants/diner"

test "the catalog reads back as it was written, in the same order" {
  with_server(() => {
    read = open_diner().cook.get("{path}/catalog")
    expect read.json_at("ingredients") == json.encode(diner.catalog().ingredients)
    expect read.json_at("groups") == json.encode(diner.catalog().groups)
    expect read.json_at("dishes") == json.encode(diner.catalog().dishes)
    expect read.json_at("meals") == json.encode(diner.catalog().meals)
  })
}

test "a group's options are replaced, and can be put in another order" {
  with_server(() => {
    owner = open_diner().owner
    group = json.decode<Group>(`
      {"name": "Extras", "options": {
        "rice": {"name": "Rice"},
        "slaw": {"name": "Coleslaw", "price_cents": 5, "ingredients": ["leek", "cabbage"]},
        "fries": {"name": "Fries"}}}
      `)

    expect owner.put("{path}/groups/sides", json.encode(group)).status() == 204
    expect owner.get("{path}/catalog").json_at("groups.sides") == json.encode(group)
  })
}

test "an option needs ingredients that its own restaurant has, and a price that isn't negative" {
  with_server(() => {
    _ = open_diner("cafe")
    owner = open_restaurant("diner").owner
    refused = owner.put(
      "{path}/groups/g",
      `{"name":"G","options":{"o":{"name":"O","ingredients":["beef"]}}}`,
    )
    expect refused.status() == 400 and refused.text_at("field") == "ingredients.beef"
    expect owner.put(
      "{path}/groups/g",
      `{"name":"G","options":{"o":{"name":"O","price_cents":-1}}}`,
    ).status() == 400
    expect owner.put("{path}/groups/g", `{"name":"G","options":{"O!":{"name":"O"}}}`).status()
      == 400
    expect owner.put(
      "{path}/groups/g",
      `{"name":"G","options":{"o":{"name":"O"},"o":{"name":"P"}}}`,
    ).status() == 400
    expect owner.get("{path}/catalog").json_at("groups") == "\{}"
  })
}

test "an ingredient can't be deleted while an option uses it" {
  with_server(() => {
    owner = open_diner().owner
    expect owner.delete("{path}/ingredients/cheddar").text_at("code") == "in_use"
    expect owner.put("{path}/groups/toppings", `{"name":"Toppings","options":{}}`).status() == 204
    expect owner.delete("{path}/ingredients/cheddar").status() == 204
    expect owner.delete("{path}/ingredients/cheddar").status() == 404
  })
}

fn dish_with(choices: Str) -> Text { `{"name":"Dish","price_cents":1,"choices":` + choices + "}" }

test "a dish's choices have to make sense" {
  with_server(() => {
    owner = open_diner().owner
    for (choices, field) in [
      (`{"sauces":{"min":0,"max":1}}`, "choices.sauces"),
      (`{"sides":{"min":1,"max":1,"defaults":["cheese"]}}`, "choices.sides.defaults.cheese"),
      (`{"sides":{"min":2,"max":1}}`, "choices.sides"),
      (`{"sides":{"min":1,"max":1,"defaults":["fries","slaw"]}}`, "choices.sides"),
      (`{"sides":{"min":2,"max":2,"defaults":["fries","fries"]}}`, "choices.sides.defaults"),
    ] {
      refused = owner.put("{path}/dishes/burger", dish_with(choices))
      expect refused.status() == 400 and refused.text_at("field") == field
    }

    expect owner.get("{path}/catalog").json_at("dishes") == json.encode(diner.catalog().dishes)
  })
}

test "an ingredient or a group can't be deleted while a dish uses it" {
  with_server(() => {
    owner = open_diner().owner
    expect owner.delete("{path}/ingredients/bun").text_at("code") == "in_use"
    expect owner.delete("{path}/groups/toppings").text_at("code") == "in_use"
    expect owner.put("{path}/dishes/burger", dish_with("\{}")).status() == 204
    expect owner.delete("{path}/ingredients/bun").status() == 204
    expect owner.delete("{path}/groups/toppings").status() == 204
  })
}

fn meal_with(choice: Str, dishes: Str) -> Text {
  course = `{"name":"Main","choice":` + choice + `,"dishes":` + dishes + "}"
  `{"name":"Meal","price_cents":1,"courses":{"main":` + course + "}}"
}

test "a course offers dishes that exist, and its defaults are among them" {
  with_server(() => {
    owner = open_diner().owner
    unknown = meal_with(`{"min":1,"max":1}`, `{"pie":{}}`)
    expect owner.put("{path}/meals/lunch", unknown).text_at("field") == "courses.main.dishes.pie"

    choice = `{"min":1,"max":1,"defaults":["soup"]}`
    expect owner.put("{path}/meals/lunch", meal_with(choice, `{"steak":{}}`)).text_at("field")
      == "courses.main.choice.defaults.soup"

    meal = meal_with(choice, `{"soup":{"supplement_cents":5}}`)
    expect owner.put("{path}/meals/lunch", meal).status() == 204
    expect owner.get("{path}/catalog").json_at("meals.lunch") == meal
  })
}

test "only a restaurant's own owner writes its dishes, though another has the same ids" {
  with_server(() => {
    (team, rival) = (open_diner(), open_diner("cafe").owner)
    plain = dish_with("\{}")
    expect rival.put("{path}/dishes/burger", plain).status() == 404
    expect team.cook.put("{path}/dishes/burger", plain).status() == 403
    expect rival.put("/restaurants/cafe/dishes/burger", plain).status() == 204
    expect team.cook.get("{path}/catalog").json_at("dishes") == json.encode(diner.catalog().dishes)
  })
}
