// Tests of the whole server.
import json
import sql
import server/access_test { Customer }
import server/request_search
import server/scenarios { anonymous, kill, start }
import server/test_db
import ./catalog { Catalog, Choice, Course, Dish, Group, Item, Meal, Option, Serving }
import ./changes { Changes }
import ./diner
import ./guests { MenuView }
import ./helpers { Team, mark_stock, open_diner, server_keys, set_hidden, with_server }
import ./model
import ./names { Id }
import ./reasons { Report }

with scenarios
with Keys, KeyChecks = server_keys()

const path: Str = "/restaurants/diner"

// ## The server against a plain model

type Food = beef | bun | potato | cabbage | bacon | leek
type Plate = burger | steak | soup
type Side = fries | slaw | hash
type Few = Int where 0 <= it <= 3
type Price = Int where 0 <= it <= 400

type Step =
  | run_out(Food)
  | restock(Food)
  | hide_side(Side, Bool)
  | hide_dish(Plate, Bool)
  | hide_lunch(Bool)
  | delete(Plate)
  | write_side(Side, Price, Food)
  | remove_side(Side)
  | write_dish(Plate, Price, sides: Few)
  | write_lunch(Price, mains: Few)
  | crash

type Steps = List<Step> where it.size <= 12

fn id(name: Str) -> Id { Id.of(name) else panic("a case's name is an id") }

fn Catalog.hide(edit self, item: Item, is_hidden: Bool) {
  if is_hidden { @hidden.add(item) } else { _ = @hidden.swap_remove(item) }
}

// Takes the step on the server and in `expected`. Returns the reply if it reports changes.
fn take_step(team: Team, edit expected: Catalog, step: Step) -> scenarios.Reply? {
  match step {
    :run_out(food) => {
      _ = expected.in_stock.swap_remove(id(food.name))
      return mark_stock(team.cook, food.name, false)
    }
    :restock(food) => {
      expected.in_stock.add(id(food.name))
      preview = team.cook.get("{path}/ingredients/{food}/restock")
      expect mark_stock(team.cook, food.name, true).body == preview.body
      return preview
    }
    :hide_side(side, is_hidden) => if expected.groups["sides"].options.has(id(side.name)) {
      expected.hide(:option("sides", id(side.name)), is_hidden)
      return set_hidden(team.owner, "groups/sides/options/{side}", is_hidden)
    }
    :hide_dish(plate, is_hidden) => if expected.dishes.has(id(plate.name)) {
      expected.hide(:dish(id(plate.name)), is_hidden)
      return set_hidden(team.owner, "dishes/{plate}", is_hidden)
    }
    :hide_lunch(is_hidden) => {
      expected.hide(:meal("lunch"), is_hidden)
      return set_hidden(team.owner, "meals/lunch", is_hidden)
    }
    :delete(plate) => if expected.dishes.swap_remove(id(plate.name)) is not none {
      expected.hide(:dish(id(plate.name)), false)
      return team.owner.delete("{path}/dishes/{plate}")
    }
    :write_side(side, price_cents, food) => {
      option = Option { name: "Side", price_cents, ingredients: [id(food.name)] }
      expected.groups["sides"].options[id(side.name)] = option
      write(team, "groups/sides", json.encode(expected.groups["sides"]))
    }
    :remove_side(side) => {
      _ = expected.groups["sides"].options.swap_remove(id(side.name))
      expected.hide(:option("sides", id(side.name)), false)
      write(team, "groups/sides", json.encode(expected.groups["sides"]))
    }
    :write_dish(plate, price_cents, sides) => {
      choices = Map.of_pairs([(id("sides"), Choice { min: sides, max: 3 })])
      expected.dishes[id(plate.name)] = Dish { name: "Dish", price_cents, choices }
      write(team, "dishes/{plate}", json.encode(expected.dishes[id(plate.name)]))
    }
    :write_lunch(supplement_cents, mains) => {
      dishes = Map.of(expected.dishes.keys(), dish => {
        (dish, Serving { supplement_cents: if dish == "soup" { supplement_cents } else { 0 } })
      })

      course = Course { name: "Main", choice: Choice { min: mains, max: 3 }, dishes }
      expected.meals["lunch"].courses = Map.of_pairs([(id("main"), course)])
      write(team, "meals/lunch", json.encode(expected.meals["lunch"]))
    }
    :crash => {
      kill()
      start([])
    }
  }

  none
}

fn write(team: Team, item: Str, body: Str) {
  expect team.owner.put("{path}/{item}", body).status() == 204
}

fn check_menu(expected: Catalog, lowest: Map<Item, Int?>) {
  shown = json.decode<MenuView>(anonymous().get("{path}/menu").body)
  listed = shown.dishes.map(dish => (Item.dish(dish.id), dish.from_cents))
    + shown.meals.map(meal => (Item.meal(meal.id), meal.from_cents))
  expect Map.of_pairs(listed) == Map.of_pairs(lowest.filter_map((item, cents) => {
    if item is :option(_, _) { none } else { (item, try cents) }
  }))

  for group in shown.groups {
    expect group.options.map(option => option.id)
      == expected.groups[group.id].options.keys()
        .filter(option => lowest[:option(group.id, option)] is not none)
  }

  // A guest who leaves the ticks as they are has a valid order.
  for dish in shown.dishes {
    picks = json.encode(Map.of(dish.choices, choice => (choice.group, choice.defaults)))
    expect anonymous()
        .post("{path}/menu/dishes/{dish.id}/quote", `{"picks":` + picks + "}")
        .status()
      == 200
  }
}

fn check_reasons(team: Team, lowest: Map<Item, Int?>) {
  report = json.decode<Report>(team.cook.get("{path}/off-menu").body)
  expect Set.of(report.off_menu.map(absence => absence.item))
    == Set.of(lowest.filter((_, cents) => cents is none).keys())
  expect report.off_menu.all(absence => not absence.reasons.is_empty())
}

fn check_changes(told: Changes, before: Map<Item, Int?>, after: Map<Item, Int?>) {
  was = Set.of(before.filter((_, cents) => cents is not none).keys())
  now = Set.of(after.filter((_, cents) => cents is not none).keys())
  expect Set.of(told.taken_off) == was.difference(now)
  expect Set.of(told.brought_back) == now.difference(was)

  repriced = was.intersection(now).keys().filter(item => before[item] != after[item])
  expect Set.of(
    told.prices.map(change => (change.item, some(change.was_cents), some(change.now_cents)))
  ) == Set.of(repriced.map(item => (item, before[item], after[item])))
}

test "the server agrees with a list of every possible order" (steps: Steps) {
  set_time_limit(5m)
  with_server(() => {
    team = open_diner()
    var expected = diner.catalog()
    for step in steps {
      before = model.lowest_prices(expected)
      reply = take_step(team, edit expected, step)
      after = model.lowest_prices(expected)
      if reply is some(told) {
        check_changes(json.decode<Changes>(told.body), before, after)
      }

      check_menu(expected, after)
      check_reasons(team, after)
    }
  })
}

// ## Who may do what

const all_but_stock: List<Sql> = [
  "select restaurant_id, id, position, name from ingredient",
  "select * from option_group",
  "select * from group_option",
  "select * from option_ingredient",
  "select * from dish",
  "select * from dish_ingredient",
  "select * from dish_choice",
  "select * from meal",
  "select * from course",
  "select * from course_dish",
  "select restaurant_id, id, name, role, token_hash::text from staff",
  "select * from restaurant",
]

// Each restaurant has its own ids and names, and something off the menu, so that a leak shows.
// Only an option with no ingredients has WHO in its id. The test finds an ingredient's id by its
// path in one restaurant's catalog, and then needs the same path in the other's.
fn set_up_restaurant(name: Str) -> Customer {
  team = helpers.open_restaurant(name)
  base = "/restaurants/{name}"
  for (item, body) in [
    ("ingredients/egg", `{"name":"WHO egg"}`),
    ("ingredients/ham", `{"name":"WHO ham"}`),
    ("ingredients/spare", `{"name":"WHO spare"}`),
    ("groups/spare", `{"name":"WHO spare","options":{}}`),
    (
      "groups/sauces",
      `
        {"name": "WHO sauces", "options": {
          "red": {"name": "Red"}, "hot": {"name": "Hot"}, "WHO-own": {"name": "Own"}}}
        `,
    ),
    ("groups/meat", `{"name":"WHO meat","options":{"ham":{"name":"Ham","ingredients":["ham"]}}}`),
    (
      "dishes/omelette",
      `
        {"name": "WHO omelette", "price_cents": 5, "ingredients": ["egg"], "choices": {
          "meat": {"min": 1, "max": 1}, "sauces": {"min": 0, "max": 2, "defaults": ["red", "hot"]}}}
        `,
    ),
    (
      "dishes/toast",
      `
        {"name": "WHO toast", "price_cents": 5, "choices": {
          "sauces": {"min": 1, "max": 2, "defaults": ["red", "hot"]}}}
        `,
    ),
    ("dishes/spare", `{"name":"WHO spare","price_cents":5}`),
    ("meals/spare", `{"name":"WHO spare","price_cents":5,"courses":{}}`),
    (
      "meals/brunch",
      `
        {"name": "WHO brunch", "price_cents": 9, "courses": {
          "main": {"name": "Main", "choice": {"min": 1, "max": 2, "defaults": ["omelette", "toast"]},
            "dishes": {"omelette": {"supplement_cents": 1}, "toast": {}}},
          "extra": {"name": "Extra", "choice": {"min": 0, "max": 1}, "dishes": {"toast": {}}}}}
        `,
    ),
  ] {
    expect team.owner.put("{base}/{item}", body.replace("WHO", name)).status() == 204
  }

  for item in ["groups/sauces/options/{name}-own", "dishes/spare", "meals/spare"] {
    expect team.owner.put("{base}/{item}/hidden", `{"is_hidden":true}`).status() == 200
  }

  expect team.cook.put("{base}/ingredients/ham/stock", `{"in_stock":false}`).status() == 200
  expect team.cook.get("{base}/ingredients/ham/restock").status() == 200

  for item in ["dishes/toast", "meals/brunch"] {
    order = team.owner.get("{base}/menu/{item}/orders").json_at("cheapest")
    expect team.owner.post("{base}/menu/{item}/quote", order).status() == 200
  }

  leaver = helpers.hire(team.owner, name, "{name} temp", "owner")
  leaver_id = team.owner.get("{base}/staff").text_at("2.id")
  for item in ["ingredients", "groups", "dishes", "meals"] {
    expect team.owner.delete("{base}/{item}/spare").status() is 200 | 204
  }

  Customer {
    people: [team.owner, team.cook],
    leavers: [(leaver, team.owner.new_request("DELETE", "{base}/staff/{leaver_id}", ""))],
    refused: [
      (team.cook, "/restaurants/:restaurant/staff/*"),
      (
        team.cook,
        "PUT DELETE /restaurants/:restaurant/* except /restaurants/:restaurant/ingredients/:id/stock",
      ),
    ],
    never_changes: all_but_stock.map(query => ([team.cook], query)),
  }
}

test "each route keeps restaurants apart, and a cook only changes stock" {
  set_time_limit(10m)
  exceptions: List<access_test.Exception> = [
    :shared("/restaurants/:restaurant/menu/*"),  // These are public.
    :untested("/restaurants"),  // Only the host can call these, as restaurants.tests shows.
  ]

  access_test.run(with_server, set_up_restaurant, exceptions, read_rows: test_db.rows)
}

// The search sends its set-up again for each of its runs, so this one is as short as it can be.
fn set_up_briefly(name: Str) -> Customer {
  owner = helpers.open_restaurant(name).owner
  base = "/restaurants/{name}"
  for (item, body) in [
    ("ingredients/egg", `{"name":"Egg"}`),
    ("groups/eggs", `{"name":"Eggs","options":{"fried":{"name":"Fried","ingredients":["egg"]}}}`),
    ("dishes/toast", `{"name":"Toast","price_cents":5,"choices":{"eggs":{"min":1,"max":1}}}`),
    (
      "meals/brunch",
      `
        {"name": "Brunch", "price_cents": 9, "courses": {
          "main": {"name": "Main", "choice": {"min": 1, "max": 1}, "dishes": {"toast": {}}}}}
        `,
    ),
  ] {
    expect owner.put("{base}/{item}", body).status() == 204
  }

  expect owner.put("{base}/groups/eggs/options/fried/hidden", `{"is_hidden":true}`).status() == 200
  expect owner.put("{base}/ingredients/spare", `{"name":"Spare"}`).status() == 204
  expect owner.delete("{base}/ingredients/spare").status() == 204
  expect owner.put("{base}/groups/spare", `{"name":"Spare","options":{}}`).status() == 204
  expect owner.delete("{base}/groups/spare").status() == 204
  Customer { people: [owner] }
}

// Each seed takes most of a minute on Postgres, so all 128 would be too slow for every change.
type FewSeeds = u8 where it < 4

test "no request makes the server fail" (seed: FewSeeds) {
  set_time_limit(10m)
  request_search.run(
    with_server,
    seed,
    set_up_briefly,
    except: ["POST /restaurants"],
    requests: 100,
  )
}
