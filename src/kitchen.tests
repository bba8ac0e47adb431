import json
import keys
import tasks
import server/scenarios { anonymous, kill, start }
import ./diner
import ./drawn { Step }
import ./helpers { open_diner, server_keys, set_hidden, mark_stock, with_server, write_catalog }
import ./model

with scenarios
with keys.Keys, KeyChecks = server_keys()

const path: Str = "/restaurants/diner"

fn guests_menu() -> Text { anonymous().get("{path}/menu").body }

test "a restock does what its preview said, and leaves the menu as it first was" {
  with_server(() => {
    cook = open_diner().cook
    full = guests_menu()
    expect mark_stock(cook, "leek", false).json_at("taken_off")
      == `[{"dish":"soup"},{"meal":"supper"}]`
    expect mark_stock(cook, "leek", true).json_at("brought_back")
      == `[{"dish":"soup"},{"meal":"supper"}]`

    _ = mark_stock(cook, "potato", false)
    preview = cook.get("{path}/ingredients/potato/restock")
    expect preview.json_at("prices.0")
      == `{"item":{"dish":"burger"},"was_cents":1050,"now_cents":1000}`
    expect not guests_menu().contains("fries")
    expect mark_stock(cook, "potato", true).body == preview.body
    expect guests_menu() == full
  })
}

test "what's hidden by hand stays hidden through a restock, an edit and a restart" {
  with_server(() => {
    team = open_diner()
    _ = mark_stock(team.cook, "potato", false)
    _ = mark_stock(team.cook, "leek", false)
    for item in ["dishes/steak", "groups/sides/options/fries", "meals/supper"] {
      expect set_hidden(team.owner, item, true).json_at("taken_off") == "[]"
    }

    write_catalog(team.owner, "diner", diner.catalog())
    kill()
    start([])
    expect mark_stock(team.cook, "potato", true).json_at("brought_back")
      == `[{"option":["sides","hash"]}]`
    expect mark_stock(team.cook, "leek", true).json_at("brought_back") == `[{"dish":"soup"}]`
    expect set_hidden(team.owner, "dishes/steak", false).json_at("brought_back")
      == `[{"dish":"steak"}]`
  })
}

test "deleting a dish changes the meals that offer it" {
  with_server(() => {
    owner = open_diner().owner
    deleted = owner.delete("{path}/dishes/burger")
    expect deleted.json_at("taken_off") == `[{"dish":"burger"}]`
    expect deleted.json_at("prices")
      == `[{"item":{"meal":"lunch"},"was_cents":1720,"now_cents":1750}]`
    expect owner.delete("{path}/dishes/steak").json_at("taken_off")
      == `[{"dish":"steak"},{"meal":"lunch"}]`
    expect owner.delete("{path}/meals/supper").json_at("taken_off") == `[{"meal":"supper"}]`
    expect owner.delete("{path}/dishes/steak").status() == 404
  })
}

test "a cook can't hide, reveal or delete, and nobody can restock what doesn't exist" {
  with_server(() => {
    cook = open_diner().cook
    expect set_hidden(cook, "dishes/soup", false).status() == 403
    for item in ["dishes/soup", "meals/lunch", "groups/sides", "ingredients/leek"] {
      expect cook.delete("{path}/{item}").status() == 403
    }

    expect mark_stock(cook, "tofu", true).status() == 404
    expect cook.get("{path}/ingredients/tofu/restock").status() == 404
  })
}

test "when two people each remove one of a dish's last sides, just one is told that it went" {
  with_server(() => {
    team = open_diner()
    replies = tasks.map_index(2, i => {
      if i == 0 {
        mark_stock(team.cook, "potato", false)
      } else {
        mark_stock(team.owner, "cabbage", false)
      }
    })

    expect replies.count(reply => reply.json_at("taken_off").contains("burger")) == 1
    expect not guests_menu().contains("burger")
  })
}

test "an ingredient isn't deleted from under a dish that's being written" {
  with_server(() => {
    owner = open_diner().owner
    expect owner.put("{path}/ingredients/tofu", `{"name":"Tofu"}`).status() == 204
    statuses = tasks.map_index(2, i => {
      if i == 0 { return owner.delete("{path}/ingredients/tofu").status() }
      owner.put("{path}/dishes/bowl", `{"name":"Bowl","price_cents":1,"ingredients":["tofu"]}`)
        .status()
    })

    expect statuses == [204, 400] or statuses == [409, 204]
  })
}

test "staff see that a meal went because its dish was deleted" {
  with_server(() => {
    team = open_diner()
    _ = team.owner.delete("{path}/dishes/soup")
    expect team.cook.get("{path}/off-menu").json_at("off_menu")
      == `[{"item":{"meal":"supper"},"name":"Supper","reasons":[{"reason":"too_few_dishes",`
        + `"course":"main","needed":1,"left":0,"unavailable":[],"deleted":["soup"]}]}]`
    expect anonymous().get("{path}/off-menu").status() == 401
  })
}

// The two writes are to tables that a read loads at different times.
test "guests who read during two writes each see a menu that really stood" {
  with_server(() => {
    team = open_diner()
    steps: List<Step> = [:run_out(:potato), :delete_dish(:burger)]
    histories = [drawn.history(none, steps), drawn.history(none, steps.reversed())]
    menus =
      histories.map(history => history.map(catalog => json.encode(model.menu("diner", catalog))))
    simulate(only: [], () => {
      bodies = tasks.map_index(5, i => match i {
        1 => mark_stock(team.cook, "potato", false).body
        3 => team.owner.delete("{path}/dishes/burger").body
        else => guests_menu()
      })

      // One order of the writes explains both of their replies, and every read.
      expect [(0, bodies[1], bodies[3]), (1, bodies[3], bodies[1])].any(((at, first, second)) => {
        first == json.encode(model.changes(histories[at][0], histories[at][1]))
          and second == json.encode(model.changes(histories[at][1], histories[at][2]))
          and [0, 2, 4].all(i => menus[at].has(bodies[i]))
      })
    })

    expect guests_menu() == menus[0][2]
  })
}
