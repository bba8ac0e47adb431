// The host opens restaurants, and their owners add and remove staff.
import error
import json { Json }
import sql { Row }
import uuid
import server/auth
import server/db { Page, Tx }
import server/http { Created }
import server/owned
import server/row
import server/verbs { Verbs }
import ./access { Host, Owner, Role }
import ./names { Id, Name }

pub fn add_routes(edit router: http.Router<Text>) {
  router.change("POST /restaurants", add_restaurant)
  router.read("GET /restaurants", list_restaurants)
  router.change("POST /restaurants/:restaurant/staff", add_person)
  router.query("GET /restaurants/:restaurant/staff", list_staff)
  router.change("DELETE /restaurants/:restaurant/staff/:person", remove_person)
}

data Restaurant is Json, Row { id: Id, name: Name }

fn add_restaurant(host: Host, edit tx: Tx, new: Restaurant) -> Created<Restaurant> {
  access.add_restaurant(host, edit tx, new.id, new.name)
  Created(new)
}

fn list_restaurants(host: Host, paging: owned.Wanted<100>) -> Page<Restaurant> {
  db.page<Restaurant>(access.all_restaurants(host), "id", paging.page())
}

const max_staff = 200

data NewPerson is Json { name: Name, role: Role }
data Person is Json { id: Text, name: Text, role: Role }

// The token is only shown in this reply.
fn add_person(owner: Owner, edit tx: Tx, new: NewPerson) -> http.Response {
  if row.required(tx.one<Int>("select count(*) from {owner.staff()}")) >= max_staff {
    fail error.conflict("A restaurant can have at most {max_staff} staff.", code: "too_many")
  }

  person = Person { id: "{uuid.v4(Random.bytes(16))}", name: new.name, role: new.role }
  token = auth.new_token()
  tx.execute("""
    insert into {owner.staff()} (id, name, role, token_hash, added_by)
    values ({person.id}, {person.name}, {person.role}, {token.hash}, {owner.id})
    """)

  http.json(201, json.encode(person)).with_token("token", token)
}

// `added_by` is none for someone who was added before it was recorded.
data ListedPerson is Row { id: Text, name: Text, role: Role, added_by: Text? }
ListedPerson is Json { writes_null = true }

fn list_staff(owner: Owner, edit tx: Tx) -> List<ListedPerson> {
  tx.all<ListedPerson>("select id, name, role, added_by from {owner.staff()} order by name, id")
}

fn remove_person(owner: Owner, edit tx: Tx, person: Id) {
  tx.must_change("delete from {owner.staff()} where id = {person}")
}
