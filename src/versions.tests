import keys
import server/scenarios { TestClient, anonymous }
import ./helpers { Team, catalog_tag, mark_stock, open_serving, server_keys, with_server }

with scenarios
with keys.Keys, KeyChecks = server_keys()

const path: Str = "/restaurants/diner"

fn cake(cents: Int, ingredients: Str = "[]") -> Text {
  `{"name":"Cake","price_cents":` + "{cents}" + `,"ingredients":` + ingredients + "}"
}

fn open_bakery() -> Team {
  open_serving([("ingredients/nuts", `{"name":"Nuts"}`), ("dishes/cake", cake(400))])
}

fn price_of(staff: TestClient, dish: Str) -> Int {
  staff.get("{path}/catalog").int_at("dishes.{dish}.price_cents")
}

test "an edit from an old copy is refused, and doesn't put the cake back on sale" {
  with_server(() => {
    Team { owner, cook } = open_bakery()
    with_old_copy = owner.with_header("if-match", catalog_tag(owner))
    expect with_old_copy.put("{path}/dishes/cake", cake(400, `["nuts"]`)).status() == 204
    expect mark_stock(cook, "nuts", false).status() == 200

    expect with_old_copy.put("{path}/dishes/cake", cake(450)).status() == 412
    expect anonymous().get("{path}/menu").json_at("dishes") == "[]"
    expect price_of(owner, "cake") == 400

    with_new_copy = owner.with_header("if-match", catalog_tag(owner))
    expect with_new_copy.put("{path}/dishes/cake", cake(450, `["nuts"]`)).status() == 204
    expect anonymous().get("{path}/menu").json_at("dishes") == "[]"
    expect price_of(owner, "cake") == 450
  })
}

test "a PUT that only means to create doesn't replace" {
  with_server(() => {
    owner = open_bakery().owner
    creator = owner.with_header("if-none-match", "*")
    expect creator.put("{path}/dishes/pie", `{"name":"Pie","price_cents":600}`).status() == 204
    expect creator.put("{path}/dishes/pie", `{"name":"Pie","price_cents":650}`).status() == 412
    expect price_of(owner, "pie") == 600
  })
}
