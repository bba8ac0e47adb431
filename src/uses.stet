// The places that name an ingredient, which both deleting one and merging one have to visit.
import sql
import server/db { Tx }
import ./access { Owner }
import ./names { Id }

// Each has a table of its own.
pub type Place = option | dish | recipe

// Statements about the rows of one table that name one ingredient.
pub data Uses { count: sql.Statement<Int>, delete: sql.Statement }

pub fn Place.uses_of(self, owner: Owner, id: Id) -> Uses {
  match self {
    :option => uses_in(owner.option_ingredients().where("ingredient_id = {id}"))
    :dish => uses_in(owner.dish_ingredients().where("ingredient_id = {id}"))
    :recipe => uses_in(owner.recipe_parts().where("part_id = {id}"))
  }
}

fn uses_in<T: sql.Named>(rows: sql.Writable<T>) -> Uses {
  Uses { count: "select count(*) from {rows}", delete: "delete from {rows}" }
}

// Leaves the kept one named wherever the duplicate was, and the duplicate named nowhere.
pub fn replace(owner: Owner, edit tx: Tx, duplicate: Id, kept: Id) {
  for place in Place.all {
    tx.execute(place.copy_uses(owner, duplicate, kept))
    tx.execute(place.uses_of(owner, duplicate).delete)
  }
}

// If a list names the kept one already, the earlier position wins.
fn Place.copy_uses(self, owner: Owner, duplicate: Id, kept: Id) -> sql.Statement {
  match self {
    :option => """
      insert into {owner.option_ingredients()} (group_id, option_id, ingredient_id, position)
      select group_id, option_id, {kept}, position
      from {owner.option_ingredients()} where ingredient_id = {duplicate}
      on conflict (group_id, option_id, ingredient_id) do update
      set position = least(option_ingredient.position, excluded.position)
      """
    :dish => """
      insert into {owner.dish_ingredients()} (dish_id, ingredient_id, position)
      select dish_id, {kept}, position
      from {owner.dish_ingredients()} where ingredient_id = {duplicate}
      on conflict (dish_id, ingredient_id) do update
      set position = least(dish_ingredient.position, excluded.position)
      """
    :recipe => """
      insert into {owner.recipe_parts()} (ingredient_id, need, part_id, position)
      select ingredient_id, need, {kept}, position
      from {owner.recipe_parts()} where part_id = {duplicate}
      on conflict (ingredient_id, need, part_id) do update
      set position = least(recipe_part.position, excluded.position)
      """
  }
}
