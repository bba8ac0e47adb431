import json
import keys
import tasks
import server/scenarios { Reply, TestClient, anonymous }
import server/test_db
import ./catalog { Choice }
import ./diner
import ./helpers {
  Team, diner_path, mark_batch, mark_stock, merge, open_restaurant, open_serving, recipe, reported,
  server_keys, set_hidden, with_server,
}
import ./main
import ./samples {
  cheese_or_bacon, open_breakfast_bar, open_burger_bar, open_chip_shop, open_diner, open_lunch_room,
}

with scenarios
with keys.Keys, KeyChecks = server_keys()

test "the catalog reads back as it was written, in the same order" {
  with_server(() => {
    read = open_diner().cook.get("{diner_path}/catalog")
    expect read.json_at("ingredients") == json.encode(diner.catalog().ingredients)
    expect read.json_at("groups") == json.encode(diner.catalog().groups)
    expect read.json_at("dishes") == json.encode(diner.catalog().dishes)
    expect read.json_at("meals") == json.encode(diner.catalog().meals)
  })
}

test "a group's options are replaced, and can be put in another order" {
  with_server(() => {
    owner = open_diner().owner
    group = json.decode<Group>(`
      {"name": "Extras", "options": {
        "rice": {"name": "Rice"},
        "slaw": {"name": "Coleslaw", "price_cents": 5, "ingredients": ["leek", "cabbage"]},
        "fries": {"name": "Fries"}}}
      `)

    expect owner.put("{diner_path}/groups/sides", json.encode(group)).status() == 204
    expect owner.get("{diner_path}/catalog").json_at("groups.sides") == json.encode(group)
  })
}

test "an option needs ingredients that its own restaurant has, and a price that isn't negative" {
  with_server(() => {
    _ = open_diner("cafe")
    owner = open_restaurant("diner").owner
    refused = owner.put(
      "{diner_path}/groups/g",
      `{"name":"G","options":{"o":{"name":"O","ingredients":["beef"]}}}`,
    )
    expect refused.status() == 400 and refused.text_at("field") == "ingredients.beef"
    expect owner.put(
      "{diner_path}/groups/g",
      `{"name":"G","options":{"o":{"name":"O","price_cents":-1}}}`,
    ).status() == 400
    expect owner.put("{diner_path}/groups/g", `{"name":"G","options":{"O!":{"name":"O"}}}`).status()
      == 400
    expect owner.put(
      "{diner_path}/groups/g",
      `{"name":"G","options":{"o":{"name":"O"},"o":{"name":"P"}}}`,
    ).status() == 400
    expect owner.get("{diner_path}/catalog").json_at("groups") == "\{}"
  })
}

test "an ingredient can't be deleted while an option uses it" {
  with_server(() => {
    owner = open_diner().owner
    expect owner.delete("{diner_path}/ingredients/cheddar").text_at("code") == "in_use"
    expect owner.put("{diner_path}/groups/toppings", `{"name":"Toppings","options":{}}`).status()
      == 204
    expect owner.delete("{diner_path}/ingredients/cheddar").status() == 204
    expect owner.delete("{diner_path}/ingredients/cheddar").status() == 404
  })
}

fn dish_with(choices: Str) -> Text { `{"name":"Dish","price_cents":1,"choices":` + choices + "}" }

test "a dish's choices have to make sense" {
  with_server(() => {
    owner = open_diner().owner
    for (choices, field) in [
      (`{"sauces":{"min":0,"max":1}}`, "choices.sauces"),
      (`{"sides":{"min":1,"max":1,"defaults":["cheese"]}}`, "choices.sides.defaults.cheese"),
      (`{"sides":{"min":2,"max":1}}`, "choices.sides"),
      (`{"sides":{"min":1,"max":1,"defaults":["fries","slaw"]}}`, "choices.sides"),
      (`{"sides":{"min":2,"max":2,"defaults":["fries","fries"]}}`, "choices.sides.defaults"),
    ] {
      refused = owner.put("{diner_path}/dishes/burger", dish_with(choices))
      expect refused.status() == 400 and refused.text_at("field") == field
    }

    expect owner.get("{diner_path}/catalog").json_at("dishes")
      == json.encode(diner.catalog().dishes)
  })
}

test "an ingredient or a group can't be deleted while a dish uses it" {
  with_server(() => {
    owner = open_diner().owner
    expect owner.delete("{diner_path}/ingredients/bun").text_at("code") == "in_use"
    expect owner.delete("{diner_path}/groups/toppings").text_at("code") == "in_use"
    expect owner.put("{diner_path}/dishes/burger", dish_with("\{}")).status() == 204
    expect owner.delete("{diner_path}/ingredients/bun").status() == 204
    expect owner.delete("{diner_path}/groups/toppings").status() == 204
  })
}

fn meal_with(choice: Str, dishes: Str) -> Text {
  course = `{"name":"Main","choice":` + choice + `,"dishes":` + dishes + "}"
  `{"name":"Meal","price_cents":1,"courses":{"main":` + course + "}}"
}

test "a course offers dishes that exist, and its defaults are among them" {
  with_server(() => {
    owner = open_diner().owner
    unknown = meal_with(`{"min":1,"max":1}`, `{"pie":{}}`)
    expect owner.put("{diner_path}/meals/lunch", unknown).text_at("field")
      == "courses.main.dishes.pie"

    choice = `{"min":1,"max":1,"defaults":["soup"]}`
    expect owner.put("{diner_path}/meals/lunch", meal_with(choice, `{"steak":{}}`)).text_at("field")
      == "courses.main.choice.defaults.soup"

    meal = meal_with(choice, `{"soup":{"supplement_cents":5}}`)
    expect owner.put("{diner_path}/meals/lunch", meal).status() == 204
    expect owner.get("{diner_path}/catalog").json_at("meals.lunch") == meal
  })
}

test "only a restaurant's own owner writes its dishes, though another has the same ids" {
  with_server(() => {
    (team, rival) = (open_diner(), open_diner("cafe").owner)
    plain = dish_with("\{}")
    expect rival.put("{diner_path}/dishes/burger", plain).status() == 404
    expect team.cook.put("{diner_path}/dishes/burger", plain).status() == 403
    expect rival.put("/restaurants/cafe/dishes/burger", plain).status() == 204
    expect team.cook.get("{diner_path}/catalog").json_at("dishes")
      == json.encode(diner.catalog().dishes)
  })
}

// ## The limits on a body

table Limit   | most: Int {
  price       | 100_000_000
  name_length | 100
  ingredients | 30
  choices     | 10
  picks       | 20
  options     | 50
  courses     | 10
  dishes      | 50
}

fn numbered(count: Int) -> List<Text> { List.filled_by(count, at => "n{at}") }

// An object with the same value under each of `count` ids.
fn repeated(count: Int, value: Str) -> Text {
  "\{" + numbered(count).map(id => "{json.quote(id)}:{value}").join(",") + "}"
}

// Where to PUT something that has `count` of what's limited, and its body.
fn sized(limit: Limit, count: Int) -> (Text, Text) {
  optional = `{"min":0,"max":1}`
  match limit {
    :price => ("dishes/big", `{"name":"Dish","price_cents":` + "{count}}")
    :name_length => ("ingredients/big", `{"name":"` + "é".repeat(count) + `"}`)
    :ingredients => (
      "dishes/big",
      `{"name":"Dish","price_cents":1,"ingredients":` + json.encode(numbered(count)) + "}",
    )
    :choices => ("dishes/big", dish_with(repeated(count, optional)))
    :picks => ("dishes/big", dish_with(repeated(1, `{"min":0,"max":` + "{count}}")))
    :options => ("groups/big", `{"name":"G","options":` + repeated(count, `{"name":"O"}`) + "}")
    :courses => {
      courses = repeated(count, `{"name":"Main","dishes":{},"choice":` + optional + "}")
      ("meals/big", `{"name":"Meal","price_cents":1,"courses":` + courses + "}")
    }
    :dishes => ("meals/big", meal_with(optional, repeated(count, `{}`)))
  }
}

test "a body at a limit is saved, and one that's just over it changes nothing" {
  with_server(() => {
    // All that the larger bodies name exists, so only their size can refuse them.
    owner = open_serving(
      numbered(31).map(id => ("ingredients/{id}", `{"name":"Ingredient"}`))
        + numbered(11).map(id => ("groups/{id}", `{"name":"Group","options":{}}`))
        + numbered(51).map(id => ("dishes/{id}", `{"name":"Dish","price_cents":1}`))
    ).owner

    for limit in Limit.all {
      (item, largest) = sized(limit, limit.most)
      expect owner.put("{diner_path}/{item}", largest).status() == 204
      stored = all_stored(owner)
      expect owner.put("{diner_path}/{item}", sized(limit, limit.most + 1).1).status() == 400
      expect all_stored(owner) == stored
    }
  })
}

// ## Sending back a body that names something that no longer exists

fn is_unknown(reply: Reply, field: Str) -> Bool {
  reply.status() == 400 and reply.text_at("code") == "unknown" and reply.text_at("field") == field
}

const cake: Str = `"cake":{"supplement_cents":0}`

test "a meal that's sent back keeps a deleted dish, but only where it's still listed" {
  with_server(() => {
    owner = open_lunch_room().owner
    expect owner.delete("{diner_path}/dishes/cake").status() == 200
    lunch = owner.get("{diner_path}/catalog").json_at("meals.lunch").replace("1200", "1300")
    expect owner.put("{diner_path}/meals/lunch", lunch).status() == 204
    expect anonymous().get("{diner_path}/menu").int_at("meals.0.from_cents") == 1300
    expect lunch.contains(cake)
      and owner.get("{diner_path}/catalog").json_at("meals.lunch") == lunch

    moved = owner.put("{diner_path}/meals/lunch", lunch.replace("soup", "cake"))
    expect is_unknown(moved, "courses.starter.dishes.cake")
    expect is_unknown(owner.put("{diner_path}/meals/tea", lunch), "courses.dessert.dishes.cake")
    expect owner.put("{diner_path}/meals/lunch", lunch.replace(cake, "")).status() == 204
    expect is_unknown(owner.put("{diner_path}/meals/lunch", lunch), "courses.dessert.dishes.cake")
  })
}

test "a dish that's sent back keeps a default that has left its group, but only where it was" {
  with_server(() => {
    owner = open_burger_bar(cheese_or_bacon, Choice { min: 0, max: 2, defaults: ["cheese"] }).owner
    just_bacon = `{"name":"Toppings","options":{"bacon":{"name":"Bacon","price_cents":250}}}`
    expect owner.put("{diner_path}/groups/toppings", just_bacon).status() == 204
    expect anonymous().get("{diner_path}/menu").json_at("dishes.0.choices.0.defaults") == "[]"
    burger = owner.get("{diner_path}/catalog").json_at("dishes.burger").replace("900", "950")
    expect owner.put("{diner_path}/dishes/burger", burger).status() == 204

    expect is_unknown(
      owner.put("{diner_path}/dishes/melt", burger),
      "choices.toppings.defaults.cheese",
    )
    expect owner.put("{diner_path}/groups/extras", just_bacon).status() == 204
    moved = owner.put("{diner_path}/dishes/burger", burger.replace("toppings", "extras"))
    expect is_unknown(moved, "choices.extras.defaults.cheese")

    expect owner.put("{diner_path}/groups/toppings", cheese_or_bacon).status() == 204
    expect anonymous().get("{diner_path}/menu").json_at("dishes.0.choices.0.defaults")
      == `["cheese"]`

    expect owner.put("{diner_path}/groups/toppings", just_bacon).status() == 204
    expect owner.put("{diner_path}/dishes/burger", burger.replace(`"cheese"`, "")).status() == 204
    expect is_unknown(
      owner.put("{diner_path}/dishes/burger", burger),
      "choices.toppings.defaults.cheese",
    )
  })
}

test "a meal that's sent back while another PUT drops its deleted dish doesn't restore it" {
  with_server(() => {
    owner = open_lunch_room().owner
    expect owner.delete("{diner_path}/dishes/cake").status() == 200
    lunch = owner.get("{diner_path}/catalog").json_at("meals.lunch")
    bodies: List<Text> = [lunch, lunch.replace(cake, "")]
    simulate(only: [], () => {
      statuses = tasks.map_index(2, i => owner.put("{diner_path}/meals/lunch", bodies[i]).status())
      expect statuses == [204, 204] or statuses == [400, 204]
    })

    expect owner.get("{diner_path}/catalog").json_at("meals.lunch") == bodies[1]
  })
}

// ## Recipes

fn put_recipe(owner: TestClient, id: Str, needs: Str) -> Reply {
  owner.put("{diner_path}/ingredients/{id}", recipe(id, needs))
}

test "a recipe reads back as it was written, and the next PUT replaces it" {
  with_server(() => {
    owner = open_chip_shop().owner
    expect owner.get("{diner_path}/catalog").json_at("ingredients.egg") == recipe("Egg", "[]")

    most = ["sunflower", "egg", "rapeseed", "mayo", "garlic"]
    largest = json.encode(List.filled_by(10, at => most[at % 5..] + most[..at % 5]))
    for needs in [largest, `[["rapeseed","egg"],["egg"],["egg"]]`, "[]"] {
      expect put_recipe(owner, "aioli", needs).status() == 204
      expect owner.get("{diner_path}/catalog").json_at("ingredients.aioli.made_from") == needs
    }
  })
}

test "a recipe has to fit the limits, and its parts have to be its own restaurant's" {
  with_server(() => {
    expect open_restaurant("cafe").owner
        .put("/restaurants/cafe/ingredients/flour", `{"name":"Flour"}`)
        .status()
      == 204
    owner = open_chip_shop().owner
    written = owner.get("{diner_path}/catalog").body
    expect is_unknown(put_recipe(owner, "dough", `[["flour"]]`), "made_from.flour")
    expect is_unknown(put_recipe(owner, "mayo", `[["egg"],["garlic","flour"]]`), "made_from.flour")

    all_six = `[["egg","sunflower","rapeseed","garlic","mayo","aioli"]]`
    for needs in ["[[]]", `[["egg","egg"]]`, all_six, json.encode(List.filled(11, ["egg"]))] {
      expect put_recipe(owner, "dough", needs).status() == 400
    }

    expect owner.get("{diner_path}/catalog").body == written
  })
}

test "an ingredient can't be deleted while it's a part, and takes its own recipe with it" {
  with_server(() => {
    owner = open_chip_shop().owner
    refused = owner.delete("{diner_path}/ingredients/rapeseed")
    expect refused.status() == 409 and refused.text_at("code") == "in_use"

    expect owner.put("{diner_path}/ingredients/mayo", `{"name":"Mayonnaise"}`).status() == 204
    expect put_recipe(owner, "dough", `[["rapeseed"]]`).status() == 204
    expect owner.delete("{diner_path}/ingredients/rapeseed").status() == 409
    expect owner.delete("{diner_path}/ingredients/dough").status() == 204
    expect owner.delete("{diner_path}/ingredients/rapeseed").status() == 204
  })
}

test "a part isn't deleted from under a recipe that's being written" {
  with_server(() => {
    owner = open_serving([("ingredients/flour", `{"name":"Flour"}`)]).owner
    simulate(only: [], () => {
      statuses = tasks.map_index(2, i => {
        if i == 0 {
          return owner.delete("{diner_path}/ingredients/flour").status()
        }

        put_recipe(owner, "dough", `[["flour"]]`).status()
      })

      expect statuses == [204, 400] or statuses == [409, 204]
    })
  })
}

test "an ingredient that was saved before there were recipes has none" {
  inserts: List<Sql> = [
    "insert into restaurant values ('diner', 'Diner')",
    "insert into staff (restaurant_id, id, name, role) values ('diner', 'host', 'Host', 'owner')",
    """
      insert into ingredient (restaurant_id, id, name, in_stock)
      values ('diner', 'egg', 'Egg', false), ('diner', 'mayo', 'Mayo', true)
      """,
  ]

  test_db.run(main.main, helpers.steps_before_recipes, inserts: inserts, () => {
    owner = helpers.host()
    expect owner.get("{diner_path}/catalog").json_at("ingredients.mayo") == recipe("Mayo", "[]")
    expect owner.get("{diner_path}/off-menu").json_at("gone_ingredients") == `["egg"]`
    expect put_recipe(owner, "mayo", `[["egg"]]`).status() == 204
    expect owner.get("{diner_path}/off-menu").json_at("batches") == "[]"
  })
}

fn is_circular(reply: Reply) -> Bool {
  reply.status() == 409 and reply.text_at("code") == "circular"
}

test "a recipe can't lead back to its own ingredient, whatever is in stock" {
  with_server(() => {
    team = open_chip_shop()
    expect mark_stock(team.cook, "aioli", each(true, false)).status() == 200
    expect mark_batch(team.cook, "mayo", each(true, false)).status() == 200
    written = team.owner.get("{diner_path}/catalog").body
    expect is_circular(put_recipe(team.owner, "egg", `[["garlic","aioli"]]`))
    expect is_circular(put_recipe(team.owner, "rapeseed", `[["egg"],["aioli"]]`))
    expect is_circular(put_recipe(team.owner, "mayo", `[["egg","mayo"]]`))
    expect is_circular(put_recipe(team.owner, "dough", `[["dough"]]`))
    expect is_unknown(put_recipe(team.owner, "dough", `[["dough","flour"]]`), "made_from.flour")
    expect team.owner.get("{diner_path}/catalog").body == written

    // A recipe that has been replaced no longer counts.
    expect put_recipe(team.owner, "aioli", `[["garlic"]]`).status() == 204
    expect put_recipe(team.owner, "egg", `[["garlic","aioli"]]`).status() == 204
  })
}

test "of the PUTs that would together make a circle, just one is refused" {
  circle = each<List<Text>>(["egg", "garlic"], ["egg", "garlic", "rapeseed"])
  with_server(() => {
    owner = open_chip_shop().owner
    simulate(only: [], () => {
      replies = tasks.map_index(circle.size, i => {
        put_recipe(owner, circle[i], json.encode([[circle[(i + 1) % circle.size]]]))
      })

      expect replies.count(reply => is_circular(reply)) == 1
      expect replies.count(reply => reply.status() == 204) == circle.size - 1
    })

    written = owner.get("{diner_path}/catalog")
    expect circle.count(id => written.json_at("ingredients.{id}.made_from") == "[]") == 1
  })
}

// ## Merging an ingredient that was entered twice

const just_fried: Str = `[{"option":["toppings","fried"]}]`

fn written_at(staff: TestClient, field: Str) -> Text {
  staff.get("{diner_path}/catalog").json_at(field)
}

// The catalog, with what's gone, has a batch or is hidden.
fn all_stored(staff: TestClient) -> Text {
  staff.get("{diner_path}/catalog").body + staff.get("{diner_path}/off-menu").body
}

test "after a merge, all that named the duplicate goes with the kept one" {
  with_server(() => {
    Team { owner, cook } = open_breakfast_bar()
    told = merge(owner, "eggs", "egg")
    expect told.status() == 200
    expect told.body == `{"taken_off":[],"brought_back":[],"prices":[],"defaults":[]}`

    ingredients = json.decode<Map<Id, Ingredient>>(written_at(cook, "ingredients"))
    expect ingredients.keys() == ["egg", "oil", "bread", "mayo"]
    expect written_at(cook, "ingredients.egg") == recipe("Egg", "[]")
    expect written_at(cook, "groups.toppings.options.fried.ingredients") == `["egg"]`
    expect written_at(cook, "ingredients.mayo.made_from") == `[["egg"],["oil"]]`
    expect mark_stock(cook, "eggs", false).status() == 404
    expect mark_stock(cook, "egg", false).json_at("taken_off")
      == `[{"option":["toppings","fried"]},{"dish":"omelette"},{"dish":"slaw"},{"meal":"lunch"}]`
  })
}

test "a merge into something that's gone takes off what needed the duplicate" {
  with_server(() => {
    Team { owner, cook } = open_breakfast_bar()
    expect mark_stock(cook, "egg", false).json_at("taken_off") == `[{"dish":"omelette"}]`
    told = merge(owner, "eggs", "egg")
    expect told.json_at("taken_off")
      == `[{"option":["toppings","fried"]},{"dish":"slaw"},{"meal":"lunch"}]`
    expect told.json_at("prices") == `[{"item":{"dish":"toast"},"was_cents":500,"now_cents":550}]`
    expect told.json_at("defaults")
      == `[{"item":{"dish":"toast"},"choice":"toppings","was":["fried"],"now":["beans"]}]`
    expect reported(cook, "cannot_make")
      == `[{"id":"mayo","unmet":[["egg"]],"waiting_for":["egg"]}]`
  })
}

test "merging a duplicate that's gone brings things back, but not what's hidden" {
  with_server(() => {
    Team { owner, cook } = open_breakfast_bar()
    expect mark_stock(cook, "eggs", false).status() == 200
    expect set_hidden(owner, "dishes/slaw", true).status() == 200
    told = merge(owner, "eggs", "egg")
    expect told.json_at("brought_back") == just_fried
    expect told.json_at("prices") == `[{"item":{"dish":"toast"},"was_cents":550,"now_cents":500}]`
    expect told.json_at("defaults")
      == `[{"item":{"dish":"toast"},"choice":"toppings","was":["beans"],"now":["fried"]}]`
    expect reported(cook, "gone_ingredients") == "[]"
    expect reported(cook, "off_menu.0")
      == `{"item":{"dish":"slaw"},"name":"Slaw","reasons":[{"reason":"hidden_by_hand"}]}`
  })
}

test "a batch outlasts a merge that changes its recipe" {
  with_server(() => {
    Team { owner, cook } = open_breakfast_bar()
    expect mark_batch(cook, "mayo", true).status() == 200
    expect mark_stock(cook, "egg", false).status() == 200
    expect merge(owner, "eggs", "egg").json_at("taken_off") == just_fried
    expect reported(cook, "batches") == `["mayo"]`
  })
}

test "what named both names the kept one once, and a recipe keeps needs that become alike" {
  with_server(() => {
    owner = open_breakfast_bar().owner
    quiche = `{"name":"Quiche","price_cents":800,"ingredients":["eggs","bread","egg"]}`
    expect owner.put("{diner_path}/dishes/quiche", quiche).status() == 204
    expect put_recipe(owner, "custard", `[["egg","eggs"],["eggs"]]`).status() == 204
    expect merge(owner, "eggs", "egg").status() == 200
    expect written_at(owner, "dishes.quiche.ingredients") == `["egg","bread"]`
    expect written_at(owner, "ingredients.custard.made_from") == `[["egg"],["egg"]]`
  })
}

test "the kept one takes the earlier place in an option, a dish and a need" {
  (named, merged) = each(
    (`["oil","eggs","bread"]`, `["oil","egg","bread"]`),
    (`["oil","eggs","bread","egg","mayo"]`, `["oil","egg","bread","mayo"]`),
    (`["oil","egg","bread","eggs","mayo"]`, `["oil","egg","bread","mayo"]`),
  )

  with_server(() => {
    owner = open_breakfast_bar().owner
    item = `{"name":"Item","price_cents":1,"ingredients":` + named + "}"
    group = `{"name":"Extras","options":{"item":` + item + "}}"
    expect owner.put("{diner_path}/groups/extras", group).status() == 204
    expect owner.put("{diner_path}/dishes/item", item).status() == 204
    expect put_recipe(owner, "batter", "[{named}]").status() == 204
    expect merge(owner, "eggs", "egg").status() == 200
    expect written_at(owner, "groups.extras.options.item.ingredients") == merged
    expect written_at(owner, "dishes.item.ingredients") == merged
    expect written_at(owner, "ingredients.batter.made_from") == "[{merged}]"
  })
}

test "the kept one gains neither the duplicate's recipe nor its batch" {
  with_server(() => {
    Team { owner, cook } = open_breakfast_bar()
    expect put_recipe(owner, "mayonnaise", `[["egg"]]`).status() == 204
    expect mark_batch(cook, "mayonnaise", true).status() == 200
    roll = `{"name":"Roll","price_cents":300,"ingredients":["mayonnaise"]}`
    expect owner.put("{diner_path}/dishes/roll", roll).status() == 204
    expect mark_stock(cook, "oil", false).status() == 200
    expect merge(owner, "mayonnaise", "mayo").json_at("taken_off") == `[{"dish":"roll"}]`
    expect reported(cook, "batches") == "[]"
    expect written_at(cook, "ingredients.mayo") == recipe("Mayo", `[["eggs"],["oil"]]`)
  })
}

test "a merge that's refused changes nothing" {
  with_server(() => {
    Team { owner, cook } = open_breakfast_bar()
    stored = all_stored(owner)
    expect merge(owner, "flour", "egg").status() == 404
    expect merge(owner, "flour", "flour").status() == 404
    expect is_unknown(merge(owner, "eggs", "flour"), "into.flour")
    expect merge(owner, "egg", "egg").status() == 400
    expect merge(cook, "eggs", "egg").status() == 403
    expect all_stored(owner) == stored
  })
}

test "a merge leaves another restaurant alone, though it has the same ids" {
  with_server(() => {
    (owner, rival) = (open_chip_shop().owner, open_diner("cafe").owner)
    for id in ["egg", "garlic"] {
      expect rival.put("/restaurants/cafe/ingredients/{id}", recipe(id, `[["bacon"]]`)).status()
        == 204
    }

    theirs = rival.get("/restaurants/cafe/catalog").body
    expect merge(rival, "garlic", "egg").status() == 404
    expect is_unknown(merge(owner, "garlic", "bacon"), "into.bacon")
    for id in ["bacon", "beef", "garlic"] {
      expect put_recipe(owner, id, "[]").status() == 204
      expect merge(owner, id, "egg").status() == 200
    }

    expect written_at(owner, "ingredients.aioli.made_from") == `[["mayo"],["egg"]]`
    expect rival.get("/restaurants/cafe/catalog").body == theirs
  })
}

test "a merge can't leave the kept one made from itself, whatever is in stock" {
  (duplicate, kept) = each(("egg", "mayo"), ("egg", "aioli"), ("rapeseed", "aioli"))
  with_server(() => {
    Team { owner, cook } = open_chip_shop()
    expect mark_stock(cook, duplicate, each(true, false)).status() == 200
    expect mark_batch(cook, kept, each(true, false)).status() == 200
    stored = all_stored(owner)
    expect is_circular(merge(owner, duplicate, kept))
    expect all_stored(owner) == stored
  })
}

test "a duplicate may be made from the kept one, since its recipe goes with it" {
  with_server(() => {
    owner = open_chip_shop().owner
    expect merge(owner, "mayo", "egg").status() == 200
    expect written_at(owner, "ingredients.egg.made_from") == "[]"
    expect written_at(owner, "ingredients.aioli.made_from") == `[["egg"],["garlic"]]`
  })
}

test "of two merges into each other, one is refused, and nothing loses its egg" {
  with_server(() => {
    owner = open_breakfast_bar().owner
    pair: List<Text> = ["eggs", "egg"]
    simulate(only: [], () => {
      statuses = tasks.map_index(2, i => merge(owner, pair[i], pair[1 - i]).status())
      expect statuses == [200, 400] or statuses == [400, 200]

      kept = if statuses[0] == 200 { `["egg"]` } else { `["eggs"]` }
      expect written_at(owner, "groups.toppings.options.fried.ingredients") == kept
      expect written_at(owner, "dishes.omelette.ingredients") == kept
      expect written_at(owner, "ingredients.mayo.made_from.0") == kept
    })
  })
}

test "a dish that's written during a merge is either refused or merged too" {
  with_server(() => {
    owner = open_breakfast_bar().owner
    toast = `{"name":"Toast","price_cents":400,"ingredients":["bread","eggs"]}`
    simulate(only: [], () => {
      statuses = tasks.map_index(2, i => {
        if i == 0 { return merge(owner, "eggs", "egg").status() }
        owner.put("{diner_path}/dishes/toast", toast).status()
      })

      needs = written_at(owner, "dishes.toast.ingredients")
      expect (statuses == [200, 400] and needs == `["bread"]`)
        or (statuses == [200, 204] and needs == `["bread","egg"]`)
    })
  })
}

test "of a merge and a PUT that would together make a circle, just one is refused" {
  with_server(() => {
    owner = open_breakfast_bar().owner
    simulate(only: [], () => {
      replies = tasks.map_index(2, i => {
        if i == 0 { merge(owner, "eggs", "egg") } else { put_recipe(owner, "egg", `[["mayo"]]`) }
      })

      expect (replies[0].status() == 200 and is_circular(replies[1]))
        or (is_circular(replies[0]) and replies[1].status() == 204)
    })
  })
}

test "whatever fails, a merge happens whole or not at all" {
  set_time_limit(5m)
  with_server(() => {
    owner = open_breakfast_bar().owner
    quiche = `{"name":"Quiche","price_cents":800,"ingredients":["eggs","bread"]}`
    expect owner.put("{diner_path}/dishes/quiche", quiche).status() == 204
    (catalog, report) =
      (owner.get("{diner_path}/catalog").body, owner.get("{diner_path}/off-menu").body)
    merged = catalog.replace(`"eggs":` + recipe("Eggs", "[]") + ",", "").replace(`"eggs"`, `"egg"`)

    var was_told = false
    simulate(() => was_told = merge(owner, "eggs", "egg").end is :status(200))
    found = all_stored(owner)
    expect found == merged + report or (found == catalog + report and not was_told)
  })
}
