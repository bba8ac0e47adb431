import keys
import server/scenarios { anonymous }
import ./helpers { host, server_keys, with_server, with_token }

with scenarios
with Keys, keys.KeyChecks = server_keys()

test "only the host opens a restaurant, and only once" {
  with_server(() => {
    body = `{"id":"diner","name":"The Diner"}`
    expect anonymous().post("/restaurants", body).status() == 401
    expect with_token("eve", "a guess at the token").post("/restaurants", body).status() == 401
    expect host().post("/restaurants", body).status() == 201
    expect host().post("/restaurants", body).status() == 409
  })
}

test "a restaurant needs an id that fits in a path, and a name" {
  with_server(() => {
    for body in [
      `{"id":"The Diner","name":"x"}`,
      `{"id":"a/b","name":"x"}`,
      `{"id":"","name":"x"}`,
      `{"id":"diner","name":" "}`,
      `{"id":"diner","name":"a\u0000b"}`,
    ] {
      expect host().post("/restaurants", body).status() == 400
    }
  })
}
