import json
import keys
import server/scenarios { anonymous }
import server/test_db
import ./helpers {
  Hired, diner_path, hire, host, open_restaurant, server_keys, with_server, with_token,
}
import ./main

with scenarios
with Keys, keys.KeyChecks = server_keys()

const staff_path = "{diner_path}/staff"

test "only the host opens a restaurant, and only once" {
  with_server(() => {
    body = `{"id":"diner","name":"The Diner"}`
    expect anonymous().post("/restaurants", body).status() == 401
    expect with_token("eve", "a guess at the token").post("/restaurants", body).status() == 401
    expect host().post("/restaurants", body).status() == 201
    expect host().post("/restaurants", body).status() == 409
  })
}

test "a restaurant needs an id that fits in a path, and a name" {
  with_server(() => {
    for body in [
      `{"id":"The Diner","name":"x"}`,
      `{"id":"a/b","name":"x"}`,
      `{"id":"","name":"x"}`,
      `{"id":"diner","name":" "}`,
      `{"id":"diner","name":"a\u0000b"}`,
    ] {
      expect host().post("/restaurants", body).status() == 400
    }
  })
}

test "only the host lists the restaurants" {
  with_server(() => {
    diner = open_restaurant("diner")
    _ = open_restaurant("cafe")
    expect host().get("/restaurants").json_at("items")
      == `[{"id":"cafe","name":"cafe"},{"id":"diner","name":"diner"}]`
    expect diner.owner.get("/restaurants").status() == 403
    expect diner.owner.post("/restaurants", `{"id":"bar","name":"Bar"}`).status() == 403
  })
}

test "an owner manages their own staff, and a removed token stops working" {
  with_server(() => {
    (diner, cafe) = (open_restaurant("diner"), open_restaurant("cafe"))
    expect diner.cook.post(staff_path, `{"name":"me","role":"owner"}`).status() == 403
    expect cafe.owner.get(staff_path).status() == 404

    cook_id = diner.owner.get(staff_path).text_at("0.id")
    expect cafe.owner.delete("/restaurants/cafe/staff/{cook_id}").status() == 404
    expect diner.owner.delete("{staff_path}/{cook_id}").status() == 204
    expect diner.cook.get(staff_path).status() == 401
  })
}

test "the host can't be removed, and can replace a restaurant's last owner" {
  with_server(() => {
    diner = open_restaurant("diner")
    expect diner.owner.delete("{staff_path}/host").status() == 404
    expect diner.owner.delete("{staff_path}/{diner.owner.get(staff_path).text_at("1.id")}").status()
      == 204
    expect hire(host(), "diner", "new owner", "owner").client.get(staff_path).int_at("size") == 2
  })
}

test "adding someone twice adds two people, even with the same idempotency key" {
  with_server(() => {
    owner = open_restaurant("diner").owner.with_header("idempotency-key", "add-ann")
    var ids = List<Text>(), tokens = List<Text>()
    for _ in 0..2 {
      added = owner.post(staff_path, `{"name":"Ann","role":"cook"}`)
      expect added.status() == 201
      fields = json.decode<Map<Text, Text>>(added.body)
      expect fields.keys().sorted() == ["id", "name", "role", "token"]
      ids.push(fields["id"])
      tokens.push(fields["token"])
    }

    for token in tokens {
      expect with_token("Ann", token).get("{diner_path}/off-menu").status() == 200
    }

    listed = json.decode<List<ListedPerson>>(owner.get(staff_path).body)
    anns = listed.filter(person => person.name == "Ann").map(person => person.id)
    expect anns.sorted() == ids.sorted() and ids[0] != ids[1]
  })
}

// ## Who added whom

// The JSON of each person's `added_by`, by their id.
fn adders() -> Map<Text, Text> {
  listed = host().get(staff_path)
  Map.of_pairs(
    List.filled_by(
      listed.int_at("size"),
      at => (listed.text_at("{at}.id"), listed.json_at("{at}.added_by")),
    )
  )
}

test "the staff list says who added each person, even once that owner has left" {
  with_server(() => {
    expect host().post("/restaurants", `{"id":"diner","name":"Diner"}`).status() == 201
    ann = hire(host(), "diner", "Ann", "owner")
    (spare, sam) =
      (hire(ann.client, "diner", "Spare", "owner"), hire(ann.client, "diner", "Sam", "cook"))
    kim = hire(spare.client, "diner", "Kim", "cook")
    others = [
      (spare.id, json.quote(ann.id)),
      (sam.id, json.quote(ann.id)),
      (kim.id, json.quote(spare.id)),
    ]

    expect adders() == Map.of_pairs(others[..] + [(ann.id, `"host"`)])

    expect host().delete("{staff_path}/{ann.id}").status() == 204
    expect adders() == Map.of_pairs(others)
    for person in [spare, sam, kim] {
      expect person.client.get("{diner_path}/catalog").status() == 200
    }
  })
}

test "nobody is said to have added someone who was saved before that was recorded" {
  inserts: List<Sql> = [
    "insert into restaurant values ('diner', 'Diner')",
    """
      insert into staff (restaurant_id, id, name, role)
      values ('diner', 'host', 'Host', 'owner'), ('diner', 'old', 'Old', 'owner')
      """,
  ]

  test_db.run(main.main, helpers.steps_before_added_by, inserts: inserts, () => {
    expect host().get(staff_path).body
      == `[{"id":"old","name":"Old","role":"owner","added_by":null}]`
  })
}

// Each number picks someone, counting round if there are fewer.
type StaffStep = add(by: u8, Role) | remove(by: u8, whom: u8)
type StaffSteps = List<StaffStep> where it.size <= 12

test "each token that works is listed under the owner who was shown it" (steps: StaffSteps) {
  set_time_limit(2m)
  with_server(() => {
    expect host().post("/restaurants", `{"id":"diner","name":"Diner"}`).status() == 201
    var owners: List<Hired> = [Hired { id: "host", client: host() }], hired = List<Hired>()
    var shown_to = Map<Text, Text>()
    for step in steps {
      match step {
        :add(by, role) => {
          adder = owners[Int(by) % owners.size]
          person = hire(adder.client, "diner", "Namesake", role.name)
          shown_to[person.id] = json.quote(adder.id)
          hired.push(person)
          if role is :owner { owners.push(person) }
        }
        :remove(by, whom) => if shown_to.size > 0 {
          leaver = shown_to.keys()[Int(whom) % shown_to.size]
          expect owners[Int(by) % owners.size].client.delete("{staff_path}/{leaver}").status()
            == 204
          _ = shown_to.swap_remove(leaver)
          owners.retain(owner => owner.id != leaver)
        }
      }

      expect adders() == shown_to
      for person in hired {
        expect person.client.get("{diner_path}/off-menu").status()
          == if shown_to.has(person.id) { 200 } else { 401 }
      }
    }
  })
}
