// What the scenes share. Each runs the real server beside an empty database.
import json
import keys { FakeKeys }
import server/db { Schema }
import server/scenarios { Reply, TestClient, as_user }
import server/test_db
import ./catalog { Catalog, Choice, Dish, Ingredient }
import ./database
import ./diner
import ./main

const host_token: Str = "the host's token for tests"

// The test database accepts any client, so its password is empty.
pub fn server_keys() -> FakeKeys {
  FakeKeys.with_keys([("DATABASE_URL", "".bytes), ("ADMIN_TOKEN", host_token.bytes)])
}

pub fn with_server(scene: fn()) { test_db.run(main.main, database.Migrations.steps, scene) }

pub fn with_token(name: Str, token: Str) -> TestClient {
  as_user(name).with_header("authorization", "Bearer {token}")
}

pub fn host() -> TestClient { with_token("host", host_token) }

pub data Team { owner: TestClient, cook: TestClient }

// Opens a restaurant, and returns clients for its staff.
pub fn open_restaurant(id: Str) -> Team {
  expect host().post("/restaurants", json.object().put("id", id).put("name", id).finish()).status()
    == 201
  owner = hire(host(), id, "{id} owner", "owner")
  Team { cook: hire(owner, id, "{id} cook", "cook"), owner }
}

pub fn hire(by: TestClient, restaurant: Str, name: Str, role: Str) -> TestClient {
  body = json.object().put("name", name).put("role", role).finish()
  with_token(name, by.post("/restaurants/{restaurant}/staff", body).text_at("token"))
}

// Opens a restaurant, and writes the diner's catalog to it.
pub fn open_diner(id: Str = "diner") -> Team {
  team = open_restaurant(id)
  write_catalog(team.owner, id, diner.catalog())
  team
}

pub fn write_catalog(owner: TestClient, restaurant: Str, catalog: Catalog) {
  path = "/restaurants/{restaurant}"
  for id, ingredient in catalog.ingredients {
    plain = Ingredient { name: ingredient.name }
    expect owner.put("{path}/ingredients/{id}", json.encode(plain)).status() == 204
  }

  // Recipes come second, since one may name a later ingredient.
  for id, ingredient in catalog.ingredients {
    if ingredient.made_from.is_empty() { continue }
    expect owner.put("{path}/ingredients/{id}", json.encode(ingredient)).status() == 204
  }

  for id, group in catalog.groups {
    expect owner.put("{path}/groups/{id}", json.encode(group)).status() == 204
  }

  for id, dish in catalog.dishes {
    expect owner.put("{path}/dishes/{id}", json.encode(dish)).status() == 204
  }

  for id, meal in catalog.meals {
    expect owner.put("{path}/meals/{id}", json.encode(meal)).status() == 204
  }
}

// It has its quotes, so it can be sent in If-Match as it is.
pub fn catalog_tag(staff: TestClient) -> Text {
  staff.get("/restaurants/diner/catalog").header("etag")
}

pub fn mark_stock(cook: TestClient, ingredient: Str, in_stock: Bool) -> Reply {
  cook.put(
    "/restaurants/diner/ingredients/{ingredient}/stock",
    json.object().put("in_stock", in_stock).finish(),
  )
}

pub fn mark_batch(cook: TestClient, ingredient: Str, has_batch: Bool) -> Reply {
  cook.put(
    "/restaurants/diner/ingredients/{ingredient}/batch",
    json.object().put("has_batch", has_batch).finish(),
  )
}

pub fn merge(owner: TestClient, duplicate: Str, kept: Str) -> Reply {
  owner.post(
    "/restaurants/diner/ingredients/{duplicate}/merge",
    json.object().put("into", kept).finish(),
  )
}

// `item` is a path such as "dishes/soup".
pub fn set_hidden(owner: TestClient, item: Str, is_hidden: Bool) -> Reply {
  owner.put("/restaurants/diner/{item}/hidden", json.object().put("is_hidden", is_hidden).finish())
}

// Opens a restaurant, and writes each body to its path, such as "dishes/soup".
pub fn open_serving(items: [(Text, Text)]) -> Team {
  team = open_restaurant("diner")
  for (item, body) in items {
    expect team.owner.put("/restaurants/diner/{item}", body).status() == 204
  }

  team
}

pub const cheese_or_bacon: Str = `
  {"name": "Toppings", "options": {
    "cheese": {"name": "Cheese", "ingredients": ["milk"]},
    "bacon": {"name": "Bacon", "price_cents": 250}}}
  `

// Its one dish is a burger at 900, which has this choice of these toppings.
pub fn open_burger_bar(toppings: Str, choice: Choice) -> Team {
  burger = Dish { name: "Burger", price_cents: 900, choices: Map.of_pairs([("toppings", choice)]) }
  open_serving([
    ("ingredients/milk", `{"name":"Milk"}`),
    ("groups/toppings", toppings),
    ("dishes/burger", json.encode(burger)),
  ])
}

pub fn recipe(name: Str, needs: Str) -> Text { `{"name":"` + name + `","made_from":` + needs + "}" }

// It makes its own mayo, for the slaw that's all of its lunch, and aioli from that for a dip.
pub fn open_chip_shop() -> Team {
  open_serving([
    ("ingredients/egg", `{"name":"Egg"}`),
    ("ingredients/sunflower", `{"name":"Sunflower oil"}`),
    ("ingredients/rapeseed", `{"name":"Rapeseed oil"}`),
    ("ingredients/garlic", `{"name":"Garlic"}`),
    ("ingredients/mayo", recipe("Mayonnaise", `[["egg"],["sunflower","rapeseed"]]`)),
    ("ingredients/aioli", recipe("Aioli", `[["mayo"],["garlic"]]`)),
    (
      "groups/dips",
      `
        {"name": "Dips", "options": {
          "white": {"name": "White", "price_cents": 50, "ingredients": ["aioli"]},
          "ketchup": {"name": "Ketchup", "price_cents": 80}}}
        `,
    ),
    (
      "dishes/fries",
      `
        {"name": "Fries", "price_cents": 400, "choices": {
          "dips": {"min": 1, "max": 1, "defaults": ["white"]}}}
        `,
    ),
    ("dishes/slaw", `{"name":"Slaw","price_cents":300,"ingredients":["mayo"]}`),
    (
      "meals/lunch",
      `
        {"name": "Lunch", "price_cents": 1000, "courses": {
          "main": {"name": "Main", "choice": {"min": 1, "max": 1}, "dishes": {"slaw": {}}}}}
        `,
    ),
  ])
}

// Its one set meal is a lunch at 1,200, whose soup and cake are both optional.
pub fn open_lunch_room() -> Team {
  open_serving([
    ("ingredients/leek", `{"name":"Leek"}`),
    ("dishes/soup", `{"name":"Soup","price_cents":500,"ingredients":["leek"]}`),
    ("dishes/cake", `{"name":"Cake","price_cents":400}`),
    (
      "meals/lunch",
      `
        {"name": "Lunch", "price_cents": 1200, "courses": {
          "starter": {"name": "Starter", "choice": {"min": 0, "max": 1}, "dishes": {"soup": {}}},
          "dessert": {"name": "Dessert", "choice": {"min": 0, "max": 1}, "dishes": {"cake": {}}}}}
        `,
    ),
  ])
}

// It has both egg and eggs. The omelette needs the first, and fried and the mayo need the second.
pub fn open_breakfast_bar() -> Team {
  open_serving([
    ("ingredients/egg", `{"name":"Egg"}`),
    ("ingredients/eggs", `{"name":"Eggs"}`),
    ("ingredients/oil", `{"name":"Oil"}`),
    ("ingredients/bread", `{"name":"Bread"}`),
    ("ingredients/mayo", recipe("Mayo", `[["eggs"],["oil"]]`)),
    (
      "groups/toppings",
      `
        {"name": "Toppings", "options": {
          "fried": {"name": "Fried", "price_cents": 100, "ingredients": ["eggs"]},
          "beans": {"name": "Beans", "price_cents": 150}}}
        `,
    ),
    (
      "dishes/toast",
      `
        {"name": "Toast", "price_cents": 400, "ingredients": ["bread"], "choices": {
          "toppings": {"min": 1, "max": 1, "defaults": ["fried"]}}}
        `,
    ),
    ("dishes/omelette", `{"name":"Omelette","price_cents":700,"ingredients":["egg"]}`),
    ("dishes/slaw", `{"name":"Slaw","price_cents":300,"ingredients":["mayo"]}`),
    (
      "meals/lunch",
      `
        {"name": "Lunch", "price_cents": 1000, "courses": {
          "main": {"name": "Main", "choice": {"min": 1, "max": 1}, "dishes": {"slaw": {}}}}}
        `,
    ),
  ])
}
