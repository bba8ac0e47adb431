import keys
import server/scenarios { Reply, TestClient, anonymous }
import ./helpers { Team, diner_path, mark_stock, server_keys, set_hidden, with_server }
import ./samples { open_diner }

with scenarios
with keys.Keys, KeyChecks = server_keys()

const menu_path = "{diner_path}/menu"

test "anyone can read a menu" {
  with_server(() => {
    _ = open_diner()
    read = anonymous().get(menu_path)
    expect read.json_at("dishes.0")
      == `{"id":"burger","name":"Burger","from_cents":1000,"price_cents":900,"choices":[`
        + `{"group":"sides","min":1,"max":1,"defaults":["fries"]},`
        + `{"group":"toppings","min":0,"max":2,"defaults":[]}]}`
    expect read.json_at("meals.1")
      == `{"id":"supper","name":"Supper","from_cents":700,"price_cents":700,"courses":[`
        + `{"id":"main","name":"Main","min":1,"max":1,"defaults":["soup"],`
        + `"dishes":[{"id":"soup","supplement_cents":0}]}]}`
    expect read.json_at("groups.0.options.1") == `{"id":"slaw","name":"Slaw","price_cents":150}`
    expect anonymous().get("/restaurants/nowhere/menu").status() == 404
  })
}

test "the suggested orders can be quoted, and the cheapest costs the starting price" {
  with_server(() => {
    _ = open_diner()
    for (item, cheapest, defaults) in [("dishes/steak", 2050, 2275), ("meals/lunch", 1720, 1975)] {
      suggested = anonymous().get("{menu_path}/{item}/orders")
      for (preset, cents) in [("cheapest", cheapest), ("defaults", defaults)] {
        quote = anonymous().post("{menu_path}/{item}/quote", suggested.json_at(preset))
        expect quote.int_at("total_cents") == cents
      }
    }

    expect anonymous().get("{menu_path}/dishes/pie/orders").status() == 404
  })
}

test "a refused order says what's wrong with it" {
  with_server(() => {
    _ = open_diner()
    refused = anonymous().post("{menu_path}/dishes/steak/quote", `{"picks":{"sides":["slaw"]}}`)
    expect refused.status() == 422
    expect refused.text_at("code") == "too_few" and refused.text_at("field") == "sides"

    twice = `{"picks":{"main":{"soup":{},"soup":{}}}}`
    expect anonymous().post("{menu_path}/meals/supper/quote", twice).status() == 400
  })
}

// Each way for the burger to be off the menu.
type Cause = hidden | out_of_buns | out_of_sides

fn take_burger_off(team: Team, cause: Cause) -> Reply {
  match cause {
    :hidden => set_hidden(team.owner, "dishes/burger", true)
    :out_of_buns => mark_stock(team.cook, "bun", false)
    :out_of_sides => team.owner.put(
      "{diner_path}/dishes/burger",
      `{"name":"Burger","price_cents":900,"choices":{"sides":{"min":4,"max":4}}}`,
    )
  }
}

// All that a guest can find out about the burger.
fn ask_about_burger() -> List<Text> {
  guest = anonymous()
  var replies = [
    menu_path[..],
    "{menu_path}/dishes/burger/orders",
    "{menu_path}/meals/lunch/orders",
  ].map(route => guest.get(route))
  for picks in [`{}`, `{"sides":["fries"]}`, `{"sauces":[]}`] {
    replies.push(guest.post("{menu_path}/dishes/burger/quote", `{"picks":` + picks + "}"))
    order = `{"picks":{"main":{"burger":` + picks + "}}}"
    replies.push(guest.post("{menu_path}/meals/lunch/quote", order))
  }

  replies.map(reply => "{reply.status()} {reply.body}")
}

test "a guest can't tell why a dish is off the menu, or that it still exists" {
  with_server(() => {
    team = open_diner()
    expect take_burger_off(team, each(Cause.all)).status() is 200 | 204
    while_off = ask_about_burger()
    expect team.owner.delete("{diner_path}/dishes/burger").status() == 200
    expect ask_about_burger() == while_off
  })
}

test "a guest can't tell that a set meal still exists when a course has run short" {
  with_server(() => {
    team = open_diner()
    expect mark_stock(team.cook, "leek", false).status() == 200
    order = each(`{}`, `{"picks":{"main":{"soup":{}}}}`, `{"picks":{"dessert":{}}}`)
    while_off = anonymous().post("{menu_path}/meals/supper/quote", order)
    expect while_off.status() == 422
    expect team.owner.delete("{diner_path}/meals/supper").status() == 200
    expect anonymous().post("{menu_path}/meals/supper/quote", order).body == while_off.body
  })
}

// ## Pages on other sites

fn on_another_site(client: TestClient) -> TestClient {
  client.with_header("origin", "https://diner.example")
}

fn preflight(method: Str, route: Str, headers: Str = "content-type") -> Reply {
  on_another_site(anonymous())
    .with_header("access-control-request-method", method)
    .with_header("access-control-request-headers", headers)
    .call("OPTIONS", route, "")
}

test "a page on any site can read the menu, get a quote, and read a refusal" {
  with_server(() => {
    _ = open_diner()
    page = on_another_site(anonymous())
    soup = `{"picks":{"main":{"soup":{}}}}`
    for (reply, status) in [
      (page.get(menu_path), 200),
      (page.get("{menu_path}/dishes/soup/orders"), 200),
      (page.get("{menu_path}/meals/supper/orders"), 200),
      (page.post("{menu_path}/dishes/soup/quote", `{}`), 200),
      (page.post("{menu_path}/meals/supper/quote", soup), 200),
      (page.get("{menu_path}/dishes/pie/orders"), 404),
      (page.get("{menu_path}/dishes/Not-An-Id/orders"), 404),
      (page.get("/restaurants/nowhere/menu"), 404),
      (page.post("{menu_path}/meals/supper/quote", `{}`), 422),
      (page.post("{menu_path}/meals/supper/quote", "not JSON"), 400),
      (page.post("{menu_path}/meals/supper/quote", " ".repeat(3_000_000)), 413),
    ] {
      expect reply.status() == status
      expect reply.header("access-control-allow-origin") == "*"
    }

    for item in ["dishes/soup", "meals/supper"] {
      allowed = preflight("POST", "{menu_path}/{item}/quote")
      expect allowed.status() == 204 and allowed.header("access-control-allow-origin") == "*"
      expect allowed.header("access-control-allow-methods").contains("POST")
      expect allowed.header("access-control-allow-headers").contains("content-type")
    }
  })
}

test "the staff's routes are closed to other sites" {
  with_server(() => {
    page = on_another_site(open_diner().owner)
    for reply in [
      page.get("{diner_path}/catalog"),
      page.get("{diner_path}/off-menu"),
      page.get("{diner_path}/staff"),
      page.get("/restaurants"),
      page.get("/healthz"),
      mark_stock(page, "bun", false),
      preflight("PUT", "{diner_path}/ingredients/bun/stock"),
      preflight("PUT", "{diner_path}/dishes/soup", "authorization"),
      preflight("GET", "{diner_path}/catalog", "authorization"),
    ] {
      expect not reply.contains("access-control-allow")
    }
  })
}
