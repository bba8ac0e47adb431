// Staff take things off the menu and bring them back, by stock, batches and hiding. None of that
// changes GET /catalog, so If-Match is ignored. Each write replies with what it did to the menu.
import error
import json { Json }
import server/db { Tx }
import server/http
import server/verbs { Verbs }
import ./access { Cook, Owner }
import ./changes { Changes }
import ./loading
import ./names { Id }
import ./reasons { Report }
import ./saving

pub fn add_routes(edit router: http.Router<Text>) {
  router.query("GET /restaurants/:restaurant/off-menu", show_reasons)
  router.change("PUT /restaurants/:restaurant/ingredients/:id/stock", set_stock)
  router.change("PUT /restaurants/:restaurant/ingredients/:id/batch", set_batch)
  router.query("GET /restaurants/:restaurant/ingredients/:id/restock", preview_restock)
  router.change("PUT /restaurants/:restaurant/groups/:group/options/:id/hidden", hide_option)
  router.change("PUT /restaurants/:restaurant/dishes/:id/hidden", hide_dish)
  router.change("PUT /restaurants/:restaurant/meals/:id/hidden", hide_meal)
}

fn show_reasons(cook: Cook, edit tx: Tx) -> Report {
  reasons.report(loading.load(cook.reader(), edit tx))
}

data Stock is Json { in_stock: Bool }

fn set_stock(cook: Cook, edit tx: Tx, id: Id, stock: Stock) -> Changes {
  saving.apply(cook.reader(), edit tx, cook.set_stock(id, stock.in_stock))
}

data Batch is Json { has_batch: Bool }

fn set_batch(cook: Cook, edit tx: Tx, id: Id, batch: Batch) -> Changes {
  reader = cook.reader()
  has_recipe = error.found(tx.one<Bool>("""
    select exists (select 1 from {reader.recipe_parts()} where ingredient_id = {id})
    from {reader.ingredients()} where id = {id}
    """))

  if not has_recipe { fail error.conflict("It has no recipe.", code: "no_recipe") }
  saving.apply(reader, edit tx, cook.set_batch(id, batch.has_batch))
}

fn preview_restock(cook: Cook, edit tx: Tx, id: Id) -> Changes {
  stored = loading.load(cook.reader(), edit tx)
  if not stored.ingredients.has(id) { fail error.not_found() }
  changes.if_restocked(stored, id)
}

data Hiding is Json { is_hidden: Bool }

fn hide_option(owner: Owner, edit tx: Tx, group: Id, id: Id, hiding: Hiding) -> Changes {
  saving.apply(owner.reader(), edit tx, """
    update {owner.options()} set is_hidden = {hiding.is_hidden}
    where group_id = {group} and id = {id}
    """)
}

fn hide_dish(owner: Owner, edit tx: Tx, id: Id, hiding: Hiding) -> Changes {
  saving.apply(
    owner.reader(),
    edit tx,
    "update {owner.dishes()} set is_hidden = {hiding.is_hidden} where id = {id}",
  )
}

fn hide_meal(owner: Owner, edit tx: Tx, id: Id, hiding: Hiding) -> Changes {
  saving.apply(
    owner.reader(),
    edit tx,
    "update {owner.meals()} set is_hidden = {hiding.is_hidden} where id = {id}",
  )
}
