import keys
import tasks
import server/scenarios { Reply, TestClient, anonymous, kill, start }
import ./helpers {
  Team, catalog_tag, diner_path, mark_batch, mark_stock, open_serving, server_keys, set_hidden,
  with_server,
}
import ./samples { open_chip_shop, open_diner }

with scenarios
with keys.Keys, KeyChecks = server_keys()

fn cake(cents: Int, ingredients: Str = "[]") -> Text {
  `{"name":"Cake","price_cents":` + "{cents}" + `,"ingredients":` + ingredients + "}"
}

fn open_bakery() -> Team {
  open_serving([("ingredients/nuts", `{"name":"Nuts"}`), ("dishes/cake", cake(400))])
}

fn price_of(staff: TestClient, dish: Str) -> Int {
  staff.get("{diner_path}/catalog").int_at("dishes.{dish}.price_cents")
}

test "an edit from an old copy is refused, and doesn't put the cake back on sale" {
  with_server(() => {
    Team { owner, cook } = open_bakery()
    with_old_copy = owner.with_header("if-match", catalog_tag(owner))
    expect with_old_copy.put("{diner_path}/dishes/cake", cake(400, `["nuts"]`)).status() == 204
    expect mark_stock(cook, "nuts", false).status() == 200

    expect with_old_copy.put("{diner_path}/dishes/cake", cake(450)).status() == 412
    expect anonymous().get("{diner_path}/menu").json_at("dishes") == "[]"
    expect price_of(owner, "cake") == 400

    with_new_copy = owner.with_header("if-match", catalog_tag(owner))
    expect with_new_copy.put("{diner_path}/dishes/cake", cake(450, `["nuts"]`)).status() == 204
    expect anonymous().get("{diner_path}/menu").json_at("dishes") == "[]"
    expect price_of(owner, "cake") == 450
  })
}

test "a PUT that only means to create doesn't replace" {
  with_server(() => {
    owner = open_bakery().owner
    creator = owner.with_header("if-none-match", "*")
    expect creator.put("{diner_path}/dishes/pie", `{"name":"Pie","price_cents":600}`).status()
      == 204
    expect creator.put("{diner_path}/dishes/pie", `{"name":"Pie","price_cents":650}`).status()
      == 412
    expect price_of(owner, "pie") == 600
  })
}

test "the tag changes with the catalog, and with nothing else" {
  with_server(() => {
    Team { owner, cook } = open_chip_shop()
    var tags: List<Text> = [catalog_tag(owner)]
    expect mark_stock(cook, "egg", false).status() == 200
    expect mark_batch(cook, "mayo", true).status() == 200
    expect set_hidden(owner, "dishes/fries", true).status() == 200
    slaw = owner.get("{diner_path}/catalog").json_at("dishes.slaw")
    expect owner.put("{diner_path}/dishes/slaw", slaw).status() == 204
    _ = open_diner("cafe")
    kill()
    start([])
    expect catalog_tag(cook) == tags[0]

    expect owner.put("{diner_path}/dishes/slaw", slaw.replace("300", "350")).status() == 204
    tags.push(catalog_tag(owner))
    expect owner.delete("{diner_path}/dishes/fries").status() == 200
    tags.push(catalog_tag(owner))
    expect helpers.merge(owner, "rapeseed", "sunflower").status() == 200
    tags.push(catalog_tag(owner))
    expect Set.of(tags).size == 4
  })
}

test "If-Match needs the current tag exactly, or a star" {
  with_server(() => {
    owner = open_bakery().owner
    tag = catalog_tag(owner)
    for (header, status) in [
      ("W/TAG", 412),
      (tag.replace(`"`, ""), 412),
      (`""`, 412),
      (" ", 412),  // This arrives empty.
      (`"a,*,b"`, 412),
      ("TAG", 204),
      (`"other",TAG , W/"third"`, 204),
      ("*", 204),
    ] {
      sender = owner.with_header("if-match", header.replace("TAG", tag))
      expect sender.put("{diner_path}/dishes/cake", cake(400)).status() == status
    }
  })
}

test "an old tag doesn't change who's refused, and doesn't hold up stock or hiding" {
  with_server(() => {
    team = open_bakery()
    (owner, cook, rival) = (
      team.owner.with_header("if-match", `"old"`),
      team.cook.with_header("if-match", `"old"`),
      open_diner("cafe").owner.with_header("if-match", `"old"`),
    )

    expect cook.put("{diner_path}/dishes/cake", cake(450)).status() == 403
    expect rival.put("{diner_path}/dishes/cake", cake(450)).status() == 404
    expect anonymous()
        .with_header("if-match", `"old"`)
        .put("{diner_path}/dishes/cake", cake(450))
        .status()
      == 401
    expect mark_stock(cook, "nuts", false).status() == 200
    expect set_hidden(owner, "dishes/cake", true).status() == 200
  })
}

// ## Every kind of edit

const described: List<(Text, Text)> = [
  ("ingredients", `{"name":"NAME"}`),
  ("groups", `{"name":"NAME","options":{}}`),
  ("dishes", `{"name":"NAME","price_cents":1}`),
  ("meals", `{"name":"NAME","price_cents":1,"courses":{}}`),
]

// It has an `a` and a `b` of each kind, and none of them uses another.
fn open_pairs() -> TestClient {
  open_serving(
    described.flat_map(((kind, body)) => ["a", "b"].map(id => ("{kind}/{id}", body)))
  ).owner
}

const edits: List<(Text, Text, Text)> = described.map(((kind, body)) => ("PUT", "{kind}/a", body))
  + described.map(((kind, _)) => ("DELETE", "{kind}/a", ""))
  + [("POST", "ingredients/a/merge", `{"into":"b"}`)]

fn send_edit(owner: TestClient, at: Int, name: Str) -> Reply {
  (method, item, body) = edits[at]
  owner.call(method, "{diner_path}/{item}", body.replace("NAME", name))
}

test "of two edits that arrive together with the current tag, just one is made" {
  (first, second) = (each(0..edits.size), each(0..edits.size))
  if second < first { return }
  with_server(() => {
    owner = open_pairs()
    sender = owner.with_header("if-match", catalog_tag(owner))
    simulate(only: [], () => {
      statuses = tasks.map_index(2, i => send_edit(sender, [first, second][i], "Edit {i}").status())
      loser = statuses.find(412) else panic("neither was refused: {statuses}")
      expect statuses[1 - loser] is 200 | 204
      expect not owner.get("{diner_path}/catalog").contains("Edit {loser}")
    })
  })
}

test "of two new prices that arrive together with the current tag, one is refused" {
  with_server(() => {
    owner = open_bakery().owner
    sender = owner.with_header("if-match", catalog_tag(owner))
    simulate(only: [], () => {
      statuses =
        tasks.map_index(2, i => sender.put("{diner_path}/dishes/cake", cake(450 + i)).status())
      expect (statuses, price_of(owner, "cake")) is ([204, 412], 450) | ([412, 204], 451)
    })
  })
}

test "of two PUTs that arrive together to create one thing, just one does" {
  (kind, body) = each(described)
  with_server(() => {
    owner = open_pairs()
    creator = owner.with_header("if-none-match", "*")
    simulate(only: [], () => {
      statuses = tasks.map_index(
        2,
        i => creator.put("{diner_path}/{kind}/c", body.replace("NAME", "{i}")).status(),
      )
      name = owner.get("{diner_path}/catalog").text_at("{kind}.c.name")
      expect (statuses == [204, 412] and name == "0") or (statuses == [412, 204] and name == "1")
    })
  })
}

test "a PUT with both headers has to meet both" {
  (kind, body) = each(described)
  with_server(() => {
    owner = open_pairs()
    creator = owner.with_header("if-none-match", "*").with_header("if-match", catalog_tag(owner))
    expect creator.put("{diner_path}/{kind}/a", body).status() == 412
    expect creator.put("{diner_path}/{kind}/c", body).status() == 204
    expect creator.put("{diner_path}/{kind}/d", body).status() == 412
  })
}

// ## The order of refusals

fn is_refused_as(reply: Reply, code: Str) -> Bool {
  reply.status() == 412 and reply.text_at("code") == code
}

fn open_with_nut_cake() -> TestClient {
  owner = open_bakery().owner
  expect owner.put("{diner_path}/dishes/cake", cake(400, `["nuts"]`)).status() == 204
  owner
}

test "an old tag is refused after a malformed body, and before anything else" {
  with_server(() => {
    sender = open_with_nut_cake().with_header("if-match", `"old"`)
    expect sender.put("{diner_path}/dishes/cake", cake(-1)).status() == 400
    for reply in [
      sender.put("{diner_path}/dishes/cake", cake(400, `["flour"]`)),
      sender.delete("{diner_path}/ingredients/nuts"),
      sender.delete("{diner_path}/dishes/pie"),
      helpers.merge(sender, "nuts", "nuts"),
    ] {
      expect is_refused_as(reply, "out_of_date")
    }
  })
}

test "a taken id is refused after an old tag, and only for a PUT with a star" {
  with_server(() => {
    owner = open_with_nut_cake()
    creator = owner.with_header("if-none-match", "*")
    with_flour = cake(400, `["flour"]`)
    expect is_refused_as(creator.put("{diner_path}/dishes/cake", with_flour), "taken")
    with_both = creator.with_header("if-match", `"old"`)
    expect is_refused_as(with_both.put("{diner_path}/dishes/cake", with_flour), "out_of_date")

    with_tag = owner.with_header("if-none-match", catalog_tag(owner))
    expect with_tag.put("{diner_path}/dishes/cake", cake(450, `["nuts"]`)).status() == 204
    expect creator.delete("{diner_path}/dishes/cake").status() == 200
  })
}
