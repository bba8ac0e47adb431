// The catalog as its owners wrote it, and the headers by which an edit says which version it's for.
// A check here still holds at the commit, since admitting the owner locked the restaurant.
import codec
import error
import json { Json }
import sha256
import sql
import server/db { Tx }
import server/http
import server/row
import ./access { Owner, Reader }
import ./catalog { Dish, Group, Ingredient, Meal }
import ./loading
import ./names { Id }

// Each value is the body of the PUT that would write it.
data Descriptions is Json {
  ingredients: Map<Id, Ingredient>,
  groups: Map<Id, Group>,
  dishes: Map<Id, Dish>,
  meals: Map<Id, Meal>,
}

// The reply to GET /catalog. Its tag is a hash of its body, so no write has to keep it up to date.
pub data Version { body: Text, tag: Text }

pub fn current(reader: Reader, edit tx: Tx) -> Version {
  stored = loading.load(reader, edit tx)
  body = json.encode(Descriptions {
    ingredients: stored.ingredients,
    groups: stored.groups,
    dishes: stored.dishes,
    meals: stored.meals,
  })

  Version { tag: "\"{codec.hex(sha256.sha256(body))}\"", body }
}

// `request.check_preconditions` would judge both headers by one thing, but here If-Match is about
// the whole catalog, and If-None-Match about one id.

// Every edit of the catalog begins with this.
pub fn check_if_match(owner: Owner, edit tx: Tx, request: http.Request) {
  tags = request.header("if-match") else return
  if tags != "*" and not lists(tags, current(owner.reader(), edit tx).tag) {
    fail error.new(412, "The catalog has changed since it was read.", code: "out_of_date")
  }
}

// `same_id` counts the things that the PUT would replace.
pub fn check_if_none_match(edit tx: Tx, request: http.Request, same_id: sql.Statement<Int>) {
  tags = request.header("if-none-match") else return
  if lists(tags, "*") and row.required(tx.one<Int>(same_id)) > 0 {
    fail error.new(412, "That id is taken.", code: "taken")
  }
}

fn lists(header: Str, tag: Str) -> Bool { header.split(',').any(each => each.trim() == tag) }
