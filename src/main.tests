// Tests of the whole server.
import json
import sql
import server/access_test { Customer }
import server/request_search
import server/scenarios { Reply, anonymous, kill, start }
import server/test_db
import ./catalog { Catalog, Item }
import ./drawn { Food, Step, Steps, id }
import ./helpers {
  Team, diner_path, mark_batch, mark_stock, preview_of, server_keys, set_hidden, with_server,
}
import ./model

with scenarios
with Keys, KeyChecks = server_keys()

// ## The server against a plain model

fn path_of(item: Item) -> Text {
  match item {
    :option(group, key) => "groups/{group}/options/{key}"
    :dish(key) => "dishes/{key}"
    :meal(key) => "meals/{key}"
  }
}

fn open_with(catalog: Catalog) -> Team {
  team = helpers.open_restaurant("diner")
  helpers.write_catalog(team.owner, "diner", catalog)
  for key, _ in catalog.ingredients {
    if not catalog.in_stock.has(key) { expect mark_stock(team.cook, key, false).status() == 200 }
  }

  for key in catalog.batches { expect mark_batch(team.cook, key, true).status() == 200 }

  for item in catalog.hidden {
    expect set_hidden(team.owner, path_of(item), true).status() == 200
  }

  team
}

fn send_step(team: Team, step: Step, before: Catalog, after: Catalog) -> Reply {
  Team { owner, cook } = team
  match step {
    :run_out(food) => mark_stock(cook, food.name, false)
    :restock(food) => mark_stock(cook, food.name, true)
    :batch(food, has_batch) => mark_batch(cook, food.name, has_batch)
    :hide_option(shelf, extra, is_hidden) =>
      set_hidden(owner, "groups/{shelf}/options/{extra}", is_hidden)
    :hide_dish(plate, is_hidden) => set_hidden(owner, "dishes/{plate}", is_hidden)
    :hide_meal(sitting, is_hidden) => set_hidden(owner, "meals/{sitting}", is_hidden)
    :delete_dish(plate) => owner.delete("{diner_path}/dishes/{plate}")
    :delete_meal(sitting) => owner.delete("{diner_path}/meals/{sitting}")
    :merge(duplicate, kept) => helpers.merge(owner, duplicate.name, kept.name)
    :write_ingredient(food, seed) =>
      owner.put("{diner_path}/ingredients/{food}", json.encode(drawn.ingredient(before, seed)))
    :write_group(shelf, _) =>
      owner.put("{diner_path}/groups/{shelf}", json.encode(after.groups[id(shelf.name)]))
    :write_dish(plate, _) =>
      owner.put("{diner_path}/dishes/{plate}", json.encode(after.dishes[id(plate.name)]))
    :write_meal(sitting, _) =>
      owner.put("{diner_path}/meals/{sitting}", json.encode(after.meals[id(sitting.name)]))
    :crash => panic("a crash isn't a request")
  }
}

// The status that a step's request should get.
fn status_of(step: Step, before: Catalog) -> Int {
  match step {
    :run_out(food) | :restock(food) => if drawn.exists(before, food) { 200 } else { 404 }
    :batch(food, _) if not drawn.exists(before, food) => 404
    :batch(food, _) => if drawn.has_recipe(before, id(food.name)) { 200 } else { 409 }
    :hide_option(shelf, extra, _) => item_status(before, :option(id(shelf.name), id(extra.name)))
    :hide_dish(plate, _) | :delete_dish(plate) => item_status(before, :dish(id(plate.name)))
    :hide_meal(sitting, _) | :delete_meal(sitting) => item_status(before, :meal(id(sitting.name)))
    :merge(duplicate, kept) => drawn.merge_status(before, duplicate, kept)
    :write_ingredient(food, seed) => if drawn.is_circular(
      before,
      food,
      drawn.ingredient(before, seed),
    ) {
      409
    } else {
      204
    }
    :write_group(_, _) | :write_dish(_, _) | :write_meal(_, _) => 204
    :crash => panic("a crash isn't a request")
  }
}

fn item_status(catalog: Catalog, item: Item) -> Int {
  if catalog.items().has(item) { 200 } else { 404 }
}

// Takes the step on the server, and checks its reply.
fn take_step(team: Team, step: Step, before: Catalog, after: Catalog) {
  told = json.encode(model.changes(before, after))
  match step {
    :crash => {
      kill()
      start([])
      return
    }
    :run_out(food) | :restock(food) | :batch(food, _) if not drawn.exists(before, food) => {
      expect mark_stock(team.cook, food.name, step is :restock(_)).status() == 404
      expect mark_batch(team.cook, food.name, step is :batch(_, true)).status() == 404
      expect preview_of(team.cook, food.name).status() == 404
    }
    :restock(food) => expect preview_of(team.cook, food.name).body == told
    else => {}
  }

  reply = send_step(team, step, before, after)
  expect reply.status() == status_of(step, before)
  if reply.status() == 200 { expect reply.body == told }
}

fn check_reads(team: Team, expected: Catalog) {
  expect anonymous().get("{diner_path}/menu").body == json.encode(model.menu("diner", expected))
  expect team.cook.get("{diner_path}/off-menu").body == json.encode(model.report(expected))

  written = team.cook.get("{diner_path}/catalog")
  expect written.json_at("ingredients") == json.encode(expected.ingredients)
  expect written.json_at("groups") == json.encode(expected.groups)
  expect written.json_at("dishes") == json.encode(expected.dishes)
  expect written.json_at("meals") == json.encode(expected.meals)
}

// A guest who leaves the ticks as they are has a valid order, and one can pay the starting price.
fn check_orders(expected: Catalog) {
  for item, lowest in model.lowest_prices(expected) {
    if item is :option(_, _) { continue }
    item_path = "{diner_path}/menu/{path_of(item)}"
    suggested = anonymous().get("{item_path}/orders")
    from_cents = lowest else {
      expect suggested.status() == 404
      continue
    }

    expect anonymous()
        .post("{item_path}/quote", suggested.json_at("cheapest"))
        .int_at("total_cents")
      == from_cents
    expect suggested.json_at("defaults.picks") == model.default_picks(expected, item)
    expect anonymous().post("{item_path}/quote", suggested.json_at("defaults")).status() == 200
  }
}

fn check_history(seed: u64?, steps: [Step]) {
  catalogs = drawn.history(seed, steps)
  with_server(() => {
    team = open_with(catalogs[0])
    for at, expected in catalogs {
      if at > 0 { take_step(team, steps[at - 1], catalogs[at - 1], expected) }
      check_reads(team, expected)
      check_orders(expected)
    }

    helpers.check_sending_back(team)
    check_reads(team, catalogs[steps.size])
  })
}

test "the server agrees with a list of every possible order" (seed: u64?, steps: Steps) {
  set_time_limit(5m)
  check_history(seed, steps)
}

type Merges = List<(Food, Food)> where it.size <= 8

// With each merge there are fewer ingredients, so more of the lists name both.
test "the server agrees with the model through one merge after another" (
  seed: u64,
  merges: Merges,
) {
  set_time_limit(5m)
  check_history(seed, merges.map(((duplicate, kept)) => Step.merge(duplicate, kept)))
}

test "a duplicate that's written again is new: in stock, last, and needed by nothing" {
  check_history(none, [
    :run_out(:potato),
    :merge(:potato, :leek),
    :restock(:potato),
    :write_ingredient(:potato, 1),
    :run_out(:potato),
  ])
}

// Drawn steps seldom come back to the same item, as these do.
test "what's deleted or left out, and then written again, is no longer hidden" {
  check_history(none, [
    :hide_option(:sides, :fries, true),
    :hide_option(:sides, :slaw, true),
    :hide_dish(:soup, true),
    :hide_meal(:lunch, true),
    :delete_dish(:soup),
    :delete_meal(:lunch),
    :write_group(:sides, 1),  // This keeps the fries, and leaves out the slaw.
    :write_group(:sides, 2),  // This has the slaw again.
    :write_dish(:soup, 1),
    :write_meal(:lunch, 1),
  ])
}

// ## Edits that say which catalog they're for

// Whether the step edits what GET /catalog shows, and so heeds If-Match.
table is_edit(step: Step) -> Bool {
  :run_out(_) or :restock(_) or :batch(_, _) or :crash                                    => false
  :hide_option(_, _, _) or :hide_dish(_, _) or :hide_meal(_, _)                           => false
  :delete_dish(_) or :delete_meal(_) or :merge(_, _)                                      => true
  :write_ingredient(_, _) or :write_group(_, _) or :write_dish(_, _) or :write_meal(_, _) => true
}

fn with_tags(team: Team, tags: Str) -> Team {
  Team { owner: team.owner.with_header("if-match", tags), cook: team.cook }
}

test "a tag stands for one catalog, and an edit that names only others changes nothing" (
  seed: u64?,
  steps: Steps,
) {
  set_time_limit(5m)
  catalogs = drawn.history(seed, steps)
  with_server(() => {
    team = open_with(catalogs[0])
    var seen: List<(Text, Text)> = [(`"made-up"`, "")]  // Each tag, with the body that had it.
    for at, expected in catalogs {
      read = team.cook.get("{diner_path}/catalog")
      tag = read.header("etag")
      for (earlier, body) in seen { expect (earlier == tag) == (body == read.body) }
      seen.push((tag, read.body))

      step = steps.get(at) else break
      old_tags = seen.map(pair => pair.0).filter(earlier => earlier != tag).join(", ")
      if is_edit(step) {
        refused = send_step(with_tags(team, old_tags), step, expected, catalogs[at + 1])
        expect refused.status() == 412
        check_reads(team, expected)
      }

      take_step(with_tags(team, "{old_tags}, {tag}"), step, expected, catalogs[at + 1])
    }

    check_reads(team, catalogs[steps.size])
  })
}

// ## Who may do what

const all_but_stock: List<Sql> = [
  "select restaurant_id, id, position, name from ingredient",
  "select * from recipe_part",
  "select * from option_group",
  "select * from group_option",
  "select * from option_ingredient",
  "select * from dish",
  "select * from dish_ingredient",
  "select * from dish_choice",
  "select * from meal",
  "select * from course",
  "select * from course_dish",
  "select restaurant_id, id, name, role, token_hash::text, added_by from staff",
  "select * from restaurant",
]

// Each restaurant has its own ids and names, and something off the menu, so that a leak shows.
// Only an option with no ingredients has WHO in its id. The test finds an ingredient's id by its
// path in one restaurant's catalog, and then needs the same path in the other's.
fn set_up_restaurant(name: Str) -> Customer {
  team = helpers.open_restaurant(name)
  base = "/restaurants/{name}"
  for (item, body) in [
    ("ingredients/egg", `{"name":"WHO egg"}`),
    ("ingredients/ham", `{"name":"WHO ham"}`),
    ("ingredients/mayo", `{"name":"WHO mayo","made_from":[["egg","ham"],["ham"]]}`),
    ("ingredients/spare", `{"name":"WHO spare"}`),
    ("groups/spare", `{"name":"WHO spare","options":{}}`),
    (
      "groups/sauces",
      `
        {"name": "WHO sauces", "options": {
          "red": {"name": "Red"}, "hot": {"name": "Hot"}, "WHO-own": {"name": "Own"}}}
        `,
    ),
    ("groups/meat", `{"name":"WHO meat","options":{"ham":{"name":"Ham","ingredients":["ham"]}}}`),
    (
      "dishes/omelette",
      `
        {"name": "WHO omelette", "price_cents": 5, "ingredients": ["egg"], "choices": {
          "meat": {"min": 1, "max": 1}, "sauces": {"min": 0, "max": 2, "defaults": ["red", "hot"]}}}
        `,
    ),
    (
      "dishes/toast",
      `
        {"name": "WHO toast", "price_cents": 5, "choices": {
          "sauces": {"min": 1, "max": 2, "defaults": ["red", "hot"]}}}
        `,
    ),
    ("dishes/spare", `{"name":"WHO spare","price_cents":5}`),
    ("meals/spare", `{"name":"WHO spare","price_cents":5,"courses":{}}`),
    (
      "meals/brunch",
      `
        {"name": "WHO brunch", "price_cents": 9, "courses": {
          "main": {"name": "Main", "choice": {"min": 1, "max": 2, "defaults": ["omelette", "toast"]},
            "dishes": {"omelette": {"supplement_cents": 1}, "toast": {}}},
          "extra": {"name": "Extra", "choice": {"min": 0, "max": 1}, "dishes": {"toast": {}}}}}
        `,
    ),
  ] {
    expect team.owner.put("{base}/{item}", body.replace("WHO", name)).status() == 204
  }

  for item in ["groups/sauces/options/{name}-own", "dishes/spare", "meals/spare"] {
    expect team.owner.put("{base}/{item}/hidden", `{"is_hidden":true}`).status() == 200
  }

  expect team.cook.put("{base}/ingredients/ham/stock", `{"in_stock":false}`).status() == 200
  expect team.cook.get("{base}/ingredients/ham/restock").status() == 200
  expect team.cook.put("{base}/ingredients/mayo/batch", `{"has_batch":true}`).status() == 200

  expect team.owner.put("{base}/ingredients/eggs", `{"name":"Eggs"}`).status() == 204
  expect team.owner.post("{base}/ingredients/eggs/merge", `{"into":"egg"}`).status() == 200

  for item in ["dishes/toast", "meals/brunch"] {
    order = team.owner.get("{base}/menu/{item}/orders").json_at("cheapest")
    expect team.owner.post("{base}/menu/{item}/quote", order).status() == 200
  }

  leaver = helpers.hire(team.owner, name, "{name} temp", "owner")
  expect team.owner.get("{base}/staff").text_at("2.id") == leaver.id
  for item in ["ingredients", "groups", "dishes", "meals"] {
    expect team.owner.delete("{base}/{item}/spare").status() is 200 | 204
  }

  Customer {
    people: [team.owner, team.cook],
    leavers: [(leaver.client, team.owner.new_request("DELETE", "{base}/staff/{leaver.id}", ""))],
    refused: [
      (team.cook, "/restaurants/:restaurant/staff/*"),
      (team.cook, "/restaurants/:restaurant/ingredients/:id/merge"),
      (
        team.cook,
        "PUT DELETE /restaurants/:restaurant/* except /restaurants/:restaurant/ingredients/:id/stock /restaurants/:restaurant/ingredients/:id/batch",
      ),
    ],
    never_changes: all_but_stock.map(query => ([team.cook], query)),
  }
}

test "each route keeps restaurants apart, and a cook only changes stock" {
  set_time_limit(10m)
  exceptions: List<access_test.Exception> = [
    :shared("/restaurants/:restaurant/menu/*"),  // These are public.
    :untested("/restaurants"),  // Only the host can call these, as restaurants.tests shows.
  ]

  access_test.run(with_server, set_up_restaurant, exceptions, read_rows: test_db.rows)
}

// The search sends its set-up again for each of its runs, so this one is as short as it can be.
fn set_up_briefly(name: Str) -> Customer {
  owner = helpers.open_restaurant(name).owner
  base = "/restaurants/{name}"
  for (item, body) in [
    ("ingredients/egg", `{"name":"Egg"}`),
    ("ingredients/mayo", `{"name":"Mayo","made_from":[["egg"]]}`),
    ("groups/eggs", `{"name":"Eggs","options":{"fried":{"name":"Fried","ingredients":["egg"]}}}`),
    ("dishes/toast", `{"name":"Toast","price_cents":5,"choices":{"eggs":{"min":1,"max":1}}}`),
    (
      "meals/brunch",
      `
        {"name": "Brunch", "price_cents": 9, "courses": {
          "main": {"name": "Main", "choice": {"min": 1, "max": 1}, "dishes": {"toast": {}}}}}
        `,
    ),
  ] {
    expect owner.put("{base}/{item}", body).status() == 204
  }

  expect owner.put("{base}/groups/eggs/options/fried/hidden", `{"is_hidden":true}`).status() == 200
  expect owner.put("{base}/ingredients/mayo/batch", `{"has_batch":true}`).status() == 200
  expect owner.put("{base}/ingredients/spare", `{"name":"Spare"}`).status() == 204
  expect owner.delete("{base}/ingredients/spare").status() == 204
  expect owner.put("{base}/ingredients/eggs", `{"name":"Eggs"}`).status() == 204
  expect owner.post("{base}/ingredients/eggs/merge", `{"into":"egg"}`).status() == 200
  expect owner.put("{base}/groups/spare", `{"name":"Spare","options":{}}`).status() == 204
  expect owner.delete("{base}/groups/spare").status() == 204
  Customer { people: [owner] }
}

// Each seed takes most of a minute on Postgres, so all 128 would be too slow for every change.
type FewSeeds = u8 where it < 4

test "no request makes the server fail" (seed: FewSeeds) {
  set_time_limit(10m)
  request_search.run(
    with_server,
    seed,
    set_up_briefly,
    except: ["POST /restaurants"],
    requests: 100,
  )
}
