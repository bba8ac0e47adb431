import json
import keys
import tasks
import server/scenarios { anonymous, kill, start }
import ./catalog { Choice, PickCount }
import ./diner
import ./drawn { Step }
import ./helpers {
  Team, diner_path, mark_batch, mark_stock, open_serving, preview_of, recipe, reported, server_keys,
  set_hidden, with_server, write_catalog,
}
import ./model
import ./samples { cheese_or_bacon, open_burger_bar, open_chip_shop, open_diner, open_lunch_room }

with scenarios
with keys.Keys, KeyChecks = server_keys()

fn guests_menu() -> Text { anonymous().get("{diner_path}/menu").body }

test "a restock does what its preview said, and leaves the menu as it first was" {
  with_server(() => {
    cook = open_diner().cook
    full = guests_menu()
    expect mark_stock(cook, "leek", false).json_at("taken_off")
      == `[{"dish":"soup"},{"meal":"supper"}]`
    expect mark_stock(cook, "leek", true).json_at("brought_back")
      == `[{"dish":"soup"},{"meal":"supper"}]`

    _ = mark_stock(cook, "potato", false)
    preview = preview_of(cook, "potato")
    expect preview.json_at("prices.0")
      == `{"item":{"dish":"burger"},"was_cents":1050,"now_cents":1000}`
    expect not guests_menu().contains("fries")
    expect mark_stock(cook, "potato", true).body == preview.body
    expect guests_menu() == full
  })
}

test "what's hidden by hand stays hidden through a restock, an edit and a restart" {
  with_server(() => {
    team = open_diner()
    _ = mark_stock(team.cook, "potato", false)
    _ = mark_stock(team.cook, "leek", false)
    for item in ["dishes/steak", "groups/sides/options/fries", "meals/supper"] {
      expect set_hidden(team.owner, item, true).json_at("taken_off") == "[]"
    }

    write_catalog(team.owner, "diner", diner.catalog())
    kill()
    start([])
    expect mark_stock(team.cook, "potato", true).json_at("brought_back")
      == `[{"option":["sides","hash"]}]`
    expect mark_stock(team.cook, "leek", true).json_at("brought_back") == `[{"dish":"soup"}]`
    expect set_hidden(team.owner, "dishes/steak", false).json_at("brought_back")
      == `[{"dish":"steak"}]`
  })
}

test "deleting a dish changes the meals that offer it" {
  with_server(() => {
    owner = open_diner().owner
    deleted = owner.delete("{diner_path}/dishes/burger")
    expect deleted.json_at("taken_off") == `[{"dish":"burger"}]`
    expect deleted.json_at("prices")
      == `[{"item":{"meal":"lunch"},"was_cents":1720,"now_cents":1750}]`
    expect owner.delete("{diner_path}/dishes/steak").json_at("taken_off")
      == `[{"dish":"steak"},{"meal":"lunch"}]`
    expect owner.delete("{diner_path}/meals/supper").json_at("taken_off") == `[{"meal":"supper"}]`
    expect owner.delete("{diner_path}/dishes/steak").status() == 404
  })
}

test "a cook can't hide, reveal or delete, and nobody can restock what doesn't exist" {
  with_server(() => {
    cook = open_diner().cook
    expect set_hidden(cook, "dishes/soup", false).status() == 403
    for item in ["dishes/soup", "meals/lunch", "groups/sides", "ingredients/leek"] {
      expect cook.delete("{diner_path}/{item}").status() == 403
    }

    expect mark_stock(cook, "tofu", true).status() == 404
    expect preview_of(cook, "tofu").status() == 404
  })
}

test "when two people each remove one of a dish's last sides, just one is told that it went" {
  with_server(() => {
    team = open_diner()
    replies = tasks.map_index(2, i => {
      if i == 0 {
        mark_stock(team.cook, "potato", false)
      } else {
        mark_stock(team.owner, "cabbage", false)
      }
    })

    expect replies.count(reply => reply.json_at("taken_off").contains("burger")) == 1
    expect not guests_menu().contains("burger")
  })
}

test "an ingredient isn't deleted from under a dish that's being written" {
  with_server(() => {
    owner = open_diner().owner
    expect owner.put("{diner_path}/ingredients/tofu", `{"name":"Tofu"}`).status() == 204
    statuses = tasks.map_index(2, i => {
      if i == 0 {
        return owner.delete("{diner_path}/ingredients/tofu").status()
      }

      owner.put(
        "{diner_path}/dishes/bowl",
        `{"name":"Bowl","price_cents":1,"ingredients":["tofu"]}`,
      ).status()
    })

    expect statuses == [204, 400] or statuses == [409, 204]
  })
}

test "staff see that a meal went because its dish was deleted" {
  with_server(() => {
    team = open_diner()
    _ = team.owner.delete("{diner_path}/dishes/soup")
    expect team.cook.get("{diner_path}/off-menu").json_at("off_menu")
      == `[{"item":{"meal":"supper"},"name":"Supper","reasons":[{"reason":"too_few_dishes",`
        + `"course":"main","needed":1,"left":0,"unavailable":[],"deleted":["soup"]}]}]`
    expect anonymous().get("{diner_path}/off-menu").status() == 401
  })
}

// The two writes are to tables that a read loads at different times.
test "guests who read during two writes each see a menu that really stood" {
  with_server(() => {
    team = open_diner()
    steps: List<Step> = [:run_out(:potato), :delete_dish(:burger)]
    histories = [drawn.history(none, steps), drawn.history(none, steps.reversed())]
    menus =
      histories.map(history => history.map(catalog => json.encode(model.menu("diner", catalog))))
    simulate(only: [], () => {
      bodies = tasks.map_index(5, i => match i {
        1 => mark_stock(team.cook, "potato", false).body
        3 => team.owner.delete("{diner_path}/dishes/burger").body
        else => guests_menu()
      })

      // One order of the writes explains both of their replies, and every read.
      expect [(0, bodies[1], bodies[3]), (1, bodies[3], bodies[1])].any(((at, first, second)) => {
        first == json.encode(model.changes(histories[at][0], histories[at][1]))
          and second == json.encode(model.changes(histories[at][1], histories[at][2]))
          and [0, 2, 4].all(i => menus[at].has(bodies[i]))
      })
    })

    expect guests_menu() == menus[0][2]
  })
}

// ## What replaces a default

// What a guest pays who touches nothing.
fn default_cents(item: Str) -> Int {
  order = anonymous().get("{diner_path}/menu/{item}/orders").json_at("defaults")
  anonymous().post("{diner_path}/menu/{item}/quote", order).int_at("total_cents")
}

test "running out of free cheese doesn't put bacon on the bill" {
  with_server(() => {
    cook = open_burger_bar(cheese_or_bacon, Choice { min: 0, max: 2, defaults: ["cheese"] }).cook
    expect mark_stock(cook, "milk", false).json_at("defaults")
      == `[{"item":{"dish":"burger"},"choice":"toppings","was":["cheese"],"now":[]}]`
    expect default_cents("dishes/burger") == 900
    expect mark_stock(cook, "milk", true).json_at("defaults.0.now") == `["cheese"]`
  })
}

test "a spare that the choice needs goes on the bill, however dear" {
  with_server(() => {
    cook = open_burger_bar(cheese_or_bacon, Choice { min: 1, max: 2, defaults: ["cheese"] }).cook
    expect mark_stock(cook, "milk", false).json_at("defaults.0.now") == `["bacon"]`
    expect anonymous().get("{diner_path}/menu").int_at("dishes.0.from_cents") == 1150
  })
}

const five_toppings: Str = `
  {"name": "Toppings", "options": {
    "cheese": {"name": "Cheese", "price_cents": 100, "ingredients": ["milk"]},
    "cream": {"name": "Cream", "price_cents": 150, "ingredients": ["milk"]},
    "onion": {"name": "Onion", "price_cents": 50},
    "egg": {"name": "Egg", "price_cents": EGG},
    "bacon": {"name": "Bacon", "price_cents": 250}}}
  `

test "beyond the minimum, the spares together add no more to the bill than what's missing" {
  (egg_cents, least, ticked): (Int, PickCount, Str) = each(
    (200, 0, `["onion","egg"]`),
    (201, 0, `["onion"]`),
    (201, 1, `["onion"]`),
    (201, 2, `["onion","egg"]`),
  )

  with_server(() => {
    choice = Choice { min: least, max: 2, defaults: ["cheese", "cream"] }
    cook = open_burger_bar(five_toppings.replace("EGG", "{egg_cents}"), choice).cook
    expect mark_stock(cook, "milk", false).json_at("defaults.0.now") == ticked
  })
}

const cake_or_fruit: Str = `
  {"name": "Tea", "price_cents": 500, "courses": {
    "dessert": {"name": "Dessert", "choice": {"min": 0, "max": 1, "defaults": ["cake"]},
      "dishes": {"cake": {"supplement_cents": 100}, "fruit": {"supplement_cents": FRUIT}}}}}
  `

test "a spare dish and its required options add no more to the bill than the missing supplement" {
  (fruit_cents, ticked) = each((50, `["fruit"]`), (51, "[]"))
  with_server(() => {
    team = open_serving([
      (
        "groups/sauces",
        `
          {"name": "Sauces", "options": {
            "fudge": {"name": "Fudge", "price_cents": 80},
            "honey": {"name": "Honey", "price_cents": 50}}}
          `,
      ),
      ("dishes/cake", `{"name":"Cake","price_cents":400}`),
      ("dishes/fruit", `{"name":"Fruit","price_cents":30,"choices":{"sauces":{"min":1,"max":1}}}`),
      ("meals/tea", cake_or_fruit.replace("FRUIT", "{fruit_cents}")),
    ])

    expect team.owner.delete("{diner_path}/dishes/cake").json_at("defaults.0.now") == ticked
  })
}

test "a spare dish counts with its cheapest options, so its own default can raise the bill" {
  with_server(() => {
    team = open_serving([
      ("ingredients/leek", `{"name":"Leek"}`),
      (
        "groups/sides",
        `
          {"name": "Sides", "options": {
            "fries": {"name": "Fries"}, "lobster": {"name": "Lobster", "price_cents": 900}}}
          `,
      ),
      ("dishes/soup", `{"name":"Soup","price_cents":500,"ingredients":["leek"]}`),
      (
        "dishes/steak",
        `
          {"name": "Steak", "price_cents": 1800, "choices": {
            "sides": {"min": 1, "max": 1, "defaults": ["lobster"]}}}
          `,
      ),
      (
        "meals/lunch",
        `
          {"name": "Lunch", "price_cents": 1000, "courses": {
            "main": {"name": "Main", "choice": {"min": 0, "max": 1, "defaults": ["soup"]},
              "dishes": {"soup": {}, "steak": {}}}}}
          `,
      ),
    ])

    expect default_cents("meals/lunch") == 1000
    expect mark_stock(team.cook, "leek", false).status() == 200
    expect anonymous().get("{diner_path}/menu/meals/lunch/orders").json_at("defaults.picks")
      == `{"main":{"steak":{"sides":["lobster"]}}}`
    expect default_cents("meals/lunch") == 1900
    expect anonymous().get("{diner_path}/menu").int_at("meals.0.from_cents") == 1000
  })
}

// ## A set meal with nothing left

fn order_nothing(meal: Str) -> scenarios.Reply {
  anonymous().post("{diner_path}/menu/meals/{meal}/quote", `{"picks":{}}`)
}

test "a meal of optional courses goes when it's empty, and returns with a dish" {
  with_server(() => {
    team = open_lunch_room()
    expect team.owner.delete("{diner_path}/dishes/cake").json_at("taken_off") == `[{"dish":"cake"}]`
    expect anonymous().get("{diner_path}/menu").int_at("meals.0.from_cents") == 1200
    expect order_nothing("lunch").int_at("total_cents") == 1200

    both = `[{"dish":"soup"},{"meal":"lunch"}]`
    expect mark_stock(team.cook, "leek", false).json_at("taken_off") == both
    no_dishes = `{"reason":"no_dishes_left","unavailable":["soup"],"deleted":["cake"]}`
    expect team.cook.get("{diner_path}/off-menu").json_at("off_menu.1.reasons") == "[{no_dishes}]"
    expect anonymous().get("{diner_path}/menu/meals/lunch/orders").status() == 404
    refused = order_nothing("lunch")
    expect refused.status() == 422 and refused.text_at("code") == "unavailable"

    expect preview_of(team.cook, "leek").json_at("brought_back") == both
    expect set_hidden(team.owner, "meals/lunch", true).status() == 200
    expect preview_of(team.cook, "leek").json_at("brought_back") == `[{"dish":"soup"}]`
    expect team.cook.get("{diner_path}/off-menu").json_at("off_menu.1.reasons")
      == `[{"reason":"hidden_by_hand"},` + "{no_dishes}]"

    expect team.owner.delete("{diner_path}/meals/lunch").status() == 200
    expect order_nothing("lunch").body == refused.body
  })
}

test "a meal with no courses is on sale, and one whose only course is empty isn't" {
  with_server(() => {
    buffet = `{"name":"Buffet","price_cents":1500,"courses":{}}`
    team = open_serving([("meals/buffet", buffet)])
    expect anonymous().get("{diner_path}/menu").int_at("meals.0.from_cents") == 1500
    expect order_nothing("buffet").int_at("total_cents") == 1500

    courses = `{"main":{"name":"Main","choice":{"min":0,"max":1},"dishes":{}}}`
    expect team.owner.put("{diner_path}/meals/buffet", buffet.replace(`{}`, courses)).status()
      == 204
    expect anonymous().get("{diner_path}/menu").json_at("meals") == "[]"
    expect team.cook.get("{diner_path}/off-menu").json_at("off_menu.0.reasons")
      == `[{"reason":"no_dishes_left","unavailable":[],"deleted":[]}]`
  })
}

const soup_course: Str = `"soup":{"name":"Soup","choice":{"min":0,"max":1},"dishes":{"soup":{}}}`
const no_steak: Str = `"main":{"name":"Main","choice":{"min":0,"max":0},"dishes":{"steak":{}}}`

fn lunch_of(courses: Str) -> Text {
  `{"name":"Lunch","price_cents":1000,"courses":{` + courses + "}}"
}

fn open_steak_house(courses: Str) -> Team {
  open_serving([
    ("ingredients/leek", `{"name":"Leek"}`),
    ("dishes/soup", `{"name":"Soup","price_cents":500,"ingredients":["leek"]}`),
    ("dishes/steak", `{"name":"Steak","price_cents":1800}`),
    ("meals/lunch", lunch_of(courses)),
  ])
}

test "a dish that nobody may pick doesn't keep a meal on sale" {
  with_server(() => {
    cook = open_steak_house("{soup_course},{no_steak}").cook
    both = `[{"dish":"soup"},{"meal":"lunch"}]`
    expect mark_stock(cook, "leek", false).json_at("taken_off") == both
    expect anonymous().get("{diner_path}/menu").text_at("dishes.0.id") == "steak"
    expect reported(cook, "off_menu.1.reasons")
      == `[{"reason":"no_dishes_left","unavailable":["soup"],"deleted":[]}]`
    expect anonymous().get("{diner_path}/menu/meals/lunch/orders").status() == 404
    refused = order_nothing("lunch")
    expect refused.status() == 422 and refused.text_at("code") == "unavailable"
    expect preview_of(cook, "leek").json_at("brought_back") == both
  })
}

test "a meal whose only course allows no picks is off until it allows one" {
  with_server(() => {
    Team { owner, cook } = open_steak_house(no_steak)
    expect anonymous().get("{diner_path}/menu").json_at("meals") == "[]"
    expect reported(cook, "off_menu.0.reasons")
      == `[{"reason":"no_dishes_left","unavailable":[],"deleted":[]}]`

    one_steak = lunch_of(no_steak.replace(`"max":0`, `"max":1`))
    expect owner.put("{diner_path}/meals/lunch", one_steak).status() == 204
    expect anonymous().get("{diner_path}/menu").text_at("meals.0.id") == "lunch"
    expect order_nothing("lunch").int_at("total_cents") == 1000
  })
}

test "an empty meal's reason names a missing dish even in a course that allows no picks" {
  with_server(() => {
    steak_or_pie = no_steak.replace(`"steak":{}`, `"steak":{},"pie":{}`)
    Team { owner, cook } = open_serving([
      ("ingredients/beef", `{"name":"Beef"}`),
      ("dishes/steak", `{"name":"Steak","price_cents":1800,"ingredients":["beef"]}`),
      ("dishes/pie", `{"name":"Pie","price_cents":900}`),
      ("dishes/soup", `{"name":"Soup","price_cents":500}`),
      ("meals/lunch", lunch_of("{steak_or_pie},{soup_course}")),
    ])

    expect mark_stock(cook, "beef", false).json_at("taken_off") == `[{"dish":"steak"}]`
    expect owner.delete("{diner_path}/dishes/soup").json_at("taken_off")
      == `[{"dish":"soup"},{"meal":"lunch"}]`
    expect reported(cook, "off_menu.1.reasons")
      == `[{"reason":"no_dishes_left","unavailable":["steak"],"deleted":["soup"]}]`
  })
}

// ## What the kitchen makes itself

const the_three: Str = `[{"option":["dips","white"]},{"dish":"slaw"},{"meal":"lunch"}]`
const just_white: Str = `[{"option":["dips","white"]}]`
const no_changes: Str = `{"taken_off":[],"brought_back":[],"prices":[],"defaults":[]}`

test "a missing egg is followed through the mayo and the aioli" {
  with_server(() => {
    Team { owner, cook } = open_chip_shop()
    told = mark_stock(cook, "egg", false)
    expect told.json_at("taken_off") == the_three
    expect told.json_at("prices") == `[{"item":{"dish":"fries"},"was_cents":450,"now_cents":480}]`
    expect told.json_at("defaults")
      == `[{"item":{"dish":"fries"},"choice":"dips","was":["white"],"now":["ketchup"]}]`

    for (item, order) in [
      ("dishes/slaw", `{}`),
      ("dishes/fries", `{"picks":{"dips":["white"]}}`),
      ("meals/lunch", `{"picks":{"main":{"slaw":{}}}}`),
    ] {
      refused = anonymous().post("{diner_path}/menu/{item}/quote", order)
      expect refused.status() == 422 and refused.text_at("code") == "unavailable"
    }

    expect reported(cook, "off_menu.1.reasons")
      == `[{"reason":"missing_ingredients","ingredients":["mayo"]}]`
    expect reported(cook, "gone_ingredients") == `["egg"]`
    expect reported(cook, "cannot_make")
      == `[{"id":"mayo","unmet":[["egg"]],"waiting_for":["egg"]},`
        + `{"id":"aioli","unmet":[["mayo"]],"waiting_for":["egg"]}]`

    expect mark_stock(cook, "mayo", true).body == no_changes
    expect preview_of(cook, "egg").json_at("brought_back") == the_three
    expect set_hidden(owner, "dishes/slaw", true).status() == 200
    expect preview_of(cook, "egg").json_at("brought_back") == just_white
  })
}

test "either oil will do, but not without an egg" {
  with_server(() => {
    cook = open_chip_shop().cook
    expect mark_stock(cook, "sunflower", false).body == no_changes
    expect reported(cook, "cannot_make") == "[]"
    expect mark_stock(cook, "rapeseed", false).json_at("taken_off") == the_three
    expect reported(cook, "cannot_make")
      == `[{"id":"mayo","unmet":[["sunflower","rapeseed"]],"waiting_for":["sunflower","rapeseed"]},`
        + `{"id":"aioli","unmet":[["mayo"]],"waiting_for":["sunflower","rapeseed"]}]`
    for oil in ["sunflower", "rapeseed"] {
      expect preview_of(cook, oil).json_at("brought_back") == the_three
    }

    expect mark_stock(cook, "egg", false).body == no_changes
    for part in ["egg", "sunflower", "rapeseed"] {
      expect preview_of(cook, part).body == no_changes
    }
  })
}

// ## Batches

const slaw_and_lunch: Str = `[{"dish":"slaw"},{"meal":"lunch"}]`

// There's a batch of mayo, and the eggs have gone.
fn open_with_batch() -> Team {
  team = open_chip_shop()
  expect mark_batch(team.cook, "mayo", true).body == no_changes
  expect mark_stock(team.cook, "egg", false).body == no_changes
  team
}

test "a batch keeps things on the menu until it's used up" {
  with_server(() => {
    cook = open_with_batch().cook
    expect reported(cook, "batches") == `["mayo"]` and reported(cook, "cannot_make") == "[]"
    expect mark_stock(cook, "garlic", false).json_at("taken_off") == just_white
    expect reported(cook, "cannot_make")
      == `[{"id":"aioli","unmet":[["garlic"]],"waiting_for":["garlic"]}]`

    expect mark_batch(cook, "mayo", false).json_at("taken_off") == slaw_and_lunch
    expect reported(cook, "cannot_make.1")
      == `{"id":"aioli","unmet":[["mayo"],["garlic"]],"waiting_for":["egg","garlic"]}`
    expect reported(cook, "gone_ingredients") == `["egg","garlic"]`
  })
}

test "marking something as gone ends its batch, and a new batch puts it in stock" {
  with_server(() => {
    cook = open_with_batch().cook
    expect mark_stock(cook, "mayo", false).json_at("taken_off") == the_three
    expect reported(cook, "batches") == "[]"
    expect reported(cook, "cannot_make")
      == `[{"id":"mayo","unmet":[["egg"]],"waiting_for":["egg"]},`
        + `{"id":"aioli","unmet":[["mayo"]],"waiting_for":["egg","mayo"]}]`
    for part in ["egg", "mayo"] { expect preview_of(cook, part).body == no_changes }
    expect mark_batch(cook, "mayo", false).body == no_changes
    expect reported(cook, "gone_ingredients") == `["egg","mayo"]`

    expect mark_batch(cook, "mayo", true).json_at("brought_back") == the_three
    expect reported(cook, "gone_ingredients") == `["egg"]`
    expect mark_stock(cook, "mayo", true).body == no_changes
    expect reported(cook, "batches") == `["mayo"]`
  })
}

test "only what has a recipe can have a batch" {
  with_server(() => {
    cook = open_chip_shop().cook
    expect mark_stock(cook, "egg", false).status() == 200
    report = cook.get("{diner_path}/off-menu").body
    for has_batch in [true, false] {
      refused = mark_batch(cook, "egg", has_batch)
      expect refused.status() == 409 and refused.text_at("code") == "no_recipe"
      expect mark_batch(cook, "flour", has_batch).status() == 404
    }

    expect cook.get("{diner_path}/off-menu").body == report
  })
}

test "an owner's PUT keeps a batch, unless it leaves no recipe" {
  with_server(() => {
    Team { owner, cook } = open_with_batch()
    full = guests_menu()
    helpers.check_sending_back(Team { owner, cook })
    expect reported(cook, "batches") == `["mayo"]` and guests_menu() == full

    mayo = "{diner_path}/ingredients/mayo"
    expect owner.put(mayo, `{"name":"Mayonnaise"}`).status() == 204
    expect reported(cook, "batches") == "[]" and guests_menu() == full
    expect owner.delete("{diner_path}/ingredients/rapeseed").status() == 204

    expect owner.put(mayo, recipe("Mayonnaise", `[["egg"]]`)).status() == 204
    off = json.parse(reported(cook, "off_menu")).root().items().map(each => each.at("name").text())
    expect off == ["White", "Slaw", "Lunch"]
  })
}

test "a batch that's recorded as its recipe is dropped doesn't outlive the recipe" {
  with_server(() => {
    Team { owner, cook } = open_chip_shop()
    simulate(only: [], () => {
      statuses = tasks.map_index(2, i => {
        if i == 0 { return mark_batch(cook, "mayo", true).status() }
        owner.put("{diner_path}/ingredients/mayo", `{"name":"Mayonnaise"}`).status()
      })

      expect statuses == [200, 204] or statuses == [409, 204]
    })

    expect reported(cook, "batches") == "[]"
  })
}

test "a guest can't tell a batch from a kitchen that has everything" {
  with_server(() => {
    cook = open_chip_shop().cook
    full = guests_menu()
    expect mark_batch(cook, "aioli", true).status() == 200
    expect mark_batch(cook, "mayo", true).status() == 200
    expect mark_stock(cook, "egg", false).status() == 200
    expect reported(cook, "batches") == `["mayo","aioli"]`
    expect guests_menu() == full
    for word in ["egg", "mayo", "aioli", "batch", "made_from"] { expect not full.contains(word) }
    expect mark_batch(anonymous(), "mayo", false).status() == 401
  })
}
