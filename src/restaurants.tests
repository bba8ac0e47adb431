import keys
import server/scenarios { anonymous }
import ./helpers { hire, host, open_restaurant, server_keys, with_server, with_token }

with scenarios
with Keys, keys.KeyChecks = server_keys()

test "only the host opens a restaurant, and only once" {
  with_server(() => {
    body = `{"id":"diner","name":"The Diner"}`
    expect anonymous().post("/restaurants", body).status() == 401
    expect with_token("eve", "a guess at the token").post("/restaurants", body).status() == 401
    expect host().post("/restaurants", body).status() == 201
    expect host().post("/restaurants", body).status() == 409
  })
}

test "a restaurant needs an id that fits in a path, and a name" {
  with_server(() => {
    for body in [
      `{"id":"The Diner","name":"x"}`,
      `{"id":"a/b","name":"x"}`,
      `{"id":"","name":"x"}`,
      `{"id":"diner","name":" "}`,
      `{"id":"diner","name":"a\u0000b"}`,
    ] {
      expect host().post("/restaurants", body).status() == 400
    }
  })
}

test "only the host lists the restaurants" {
  with_server(() => {
    diner = open_restaurant("diner")
    _ = open_restaurant("cafe")
    expect host().get("/restaurants").json_at("items")
      == `[{"id":"cafe","name":"cafe"},{"id":"diner","name":"diner"}]`
    expect diner.owner.get("/restaurants").status() == 403
    expect diner.owner.post("/restaurants", `{"id":"bar","name":"Bar"}`).status() == 403
  })
}

test "an owner manages their own staff, and a removed token stops working" {
  with_server(() => {
    (diner, cafe) = (open_restaurant("diner"), open_restaurant("cafe"))
    path = "/restaurants/diner/staff"
    expect diner.cook.post(path, `{"name":"me","role":"owner"}`).status() == 403
    expect cafe.owner.get(path).status() == 404

    cook_id = diner.owner.get(path).text_at("0.id")
    expect cafe.owner.delete("/restaurants/cafe/staff/{cook_id}").status() == 404
    expect diner.owner.delete("{path}/{cook_id}").status() == 204
    expect diner.cook.get(path).status() == 401
  })
}

test "the host can't be removed, and can replace a restaurant's last owner" {
  with_server(() => {
    diner = open_restaurant("diner")
    path = "/restaurants/diner/staff"
    expect diner.owner.delete("{path}/host").status() == 404
    expect diner.owner.delete("{path}/{diner.owner.get(path).text_at("1.id")}").status() == 204
    expect hire(host(), "diner", "new owner", "owner").get(path).int_at("size") == 2
  })
}
