// The requests that scenes share. Each scene runs the real server beside an empty database.
import json
import keys { FakeKeys }
import server/db { Schema }
import server/scenarios { Reply, TestClient, as_user }
import server/test_db
import ./catalog { Catalog, Ingredient }
import ./database
import ./main

const host_token: Str = "the host's token for tests"

// The test database accepts any client, so its password is empty.
pub fn server_keys() -> FakeKeys {
  FakeKeys.with_keys([("DATABASE_URL", "".bytes), ("ADMIN_TOKEN", host_token.bytes)])
}

pub fn with_server(scene: fn()) { test_db.run(main.main, database.Migrations.steps, scene) }

// The migrations that earlier builds had run, for scenes that start on their data.
pub const steps_before_recipes: List<db.Step> = copy database.Migrations.steps[..13]
pub const steps_before_added_by: List<db.Step> = copy database.Migrations.steps[..15]

pub fn with_token(name: Str, token: Str) -> TestClient {
  as_user(name).with_header("authorization", "Bearer {token}")
}

pub fn host() -> TestClient { with_token("host", host_token) }

pub data Team { owner: TestClient, cook: TestClient }

// Opens a restaurant, and returns clients for its staff.
pub fn open_restaurant(id: Str) -> Team {
  expect host().post("/restaurants", json.object().put("id", id).put("name", id).finish()).status()
    == 201
  owner = hire(host(), id, "{id} owner", "owner").client
  Team { cook: hire(owner, id, "{id} cook", "cook").client, owner }
}

pub data Hired { id: Text, client: TestClient }

pub fn hire(by: TestClient, restaurant: Str, name: Str, role: Str) -> Hired {
  body = json.object().put("name", name).put("role", role).finish()
  added = by.post("/restaurants/{restaurant}/staff", body)
  Hired { id: added.text_at("id"), client: with_token(name, added.text_at("token")) }
}

pub fn write_catalog(owner: TestClient, restaurant: Str, catalog: Catalog) {
  path = "/restaurants/{restaurant}"
  for id, ingredient in catalog.ingredients {
    plain = Ingredient { name: ingredient.name }
    expect owner.put("{path}/ingredients/{id}", json.encode(plain)).status() == 204
  }

  // Recipes come second, since one may name a later ingredient.
  for id, ingredient in catalog.ingredients {
    if ingredient.made_from.is_empty() { continue }
    expect owner.put("{path}/ingredients/{id}", json.encode(ingredient)).status() == 204
  }

  for id, group in catalog.groups {
    expect owner.put("{path}/groups/{id}", json.encode(group)).status() == 204
  }

  for id, dish in catalog.dishes {
    expect owner.put("{path}/dishes/{id}", json.encode(dish)).status() == 204
  }

  for id, meal in catalog.meals {
    expect owner.put("{path}/meals/{id}", json.encode(meal)).status() == 204
  }
}

// ## Requests to the restaurant "diner", which is the one that most scenes open

pub const diner_path: Str = "/restaurants/diner"

// The JSON of one field of the staff's report.
pub fn reported(staff: TestClient, field: Str) -> Text {
  staff.get("{diner_path}/off-menu").json_at(field)
}

// It has its quotes, so it can be sent in If-Match as it is.
pub fn catalog_tag(staff: TestClient) -> Text { staff.get("{diner_path}/catalog").header("etag") }

// Each body in the catalog is accepted by its PUT, and the catalog then reads as it did.
pub fn check_sending_back(team: Team) {
  written = team.cook.get("{diner_path}/catalog")
  for kind, bodies in json.decode<Map<Text, Map<Text, json.RawJson>>>(written.body) {
    for id, _ in bodies {
      body = written.json_at("{kind}.{id}")
      expect team.owner.put("{diner_path}/{kind}/{id}", body).status() == 204
    }
  }

  expect team.cook.get("{diner_path}/catalog").body == written.body
}

pub fn mark_stock(cook: TestClient, ingredient: Str, in_stock: Bool) -> Reply {
  cook.put(
    "{diner_path}/ingredients/{ingredient}/stock",
    json.object().put("in_stock", in_stock).finish(),
  )
}

pub fn preview_of(cook: TestClient, ingredient: Str) -> Reply {
  cook.get("{diner_path}/ingredients/{ingredient}/restock")
}

pub fn mark_batch(cook: TestClient, ingredient: Str, has_batch: Bool) -> Reply {
  cook.put(
    "{diner_path}/ingredients/{ingredient}/batch",
    json.object().put("has_batch", has_batch).finish(),
  )
}

pub fn merge(owner: TestClient, duplicate: Str, kept: Str) -> Reply {
  owner.post("{diner_path}/ingredients/{duplicate}/merge", json.object().put("into", kept).finish())
}

// `item` is a path such as "dishes/soup".
pub fn set_hidden(owner: TestClient, item: Str, is_hidden: Bool) -> Reply {
  owner.put("{diner_path}/{item}/hidden", json.object().put("is_hidden", is_hidden).finish())
}

// Opens a restaurant, and writes each body to its path, such as "dishes/soup".
pub fn open_serving(items: [(Text, Text)]) -> Team {
  team = open_restaurant("diner")
  for (item, body) in items {
    expect team.owner.put("{diner_path}/{item}", body).status() == 204
  }

  team
}

// The body of an ingredient whose `made_from` is this JSON.
pub fn recipe(name: Str, needs: Str) -> Text { `{"name":"` + name + `","made_from":` + needs + "}" }
