// The tables.
import server/db

pub type Migrations {}

// At startup the server runs any of these that it hasn't run before. To change a table, add a step
// at the end, and never edit one that has run.
pub Migrations is db.Schema {
  steps = [
    db.app_id("cd809c091905eb38"),
    db.step(
      "create_restaurant",
      "create table restaurant (id text primary key, name text not null)",
    ),
    db.step(
      "create_staff",
      """
        create table staff (
          restaurant_id text not null references restaurant,
          id text not null,
          name text not null,
          role text not null check (role in ('cook', 'owner')),
          token_hash bytea unique,
          primary key (restaurant_id, id))
        """,
    ),
  ]
}
