// The database: how its rows are found, and the migrations that make its tables.
import server/db { Tx }

// ## Today's indexes, and why
//
// Every table has a primary key. Apart from `restaurant`'s, each begins with restaurant_id, and is
// how a restaurant's rows are loaded and a single row is found. These are all of the others:
//
//   staff_token_hash_key                  staff (token_hash), unique
//   option_ingredient_only_by_ingredient  option_ingredient (ingredient_id, restaurant_id), partial
//   dish_ingredient_only_by_ingredient    dish_ingredient (ingredient_id, restaurant_id), partial
//   recipe_part_by_part                   recipe_part (part_id, restaurant_id)
//   dish_choice_by_group                  dish_choice (group_id, restaurant_id)
//
// The first finds who is signing in. The next three find what names an ingredient, to delete or
// merge it, and the last finds what uses a group, to delete it. Those four also serve the checks
// of their foreign keys.
//
// A request has to stay quick however stale Postgres's statistics are, which takes three rules.
// test/rows_read.py and test/rows_read_grown.py check the result.
//
// 1. Only a table's primary key may begin with restaurant_id. If a restaurant is newer than the
//    statistics, Postgres expects it to have no rows, and takes any such index to be as good as
//    the key. It then goes through all of the restaurant's rows for each one that it looks up.
// 2. A table that's looked up once for each row has no other index that could serve for that, or
//    Postgres may read the whole of that index each time. So the two partial indexes say `where
//    ingredient_id is not null`. That's true of every row, but it keeps them from any statement
//    that names no ingredient, and leaves only the primary key to find an option's or a dish's
//    rows.
// 3. Each kind of caller calls `prefer_indexes`.

// A subquery or a foreign key's check runs once for each row. If Postgres remembers a table as
// small, it reads all of it each time, however that has grown since. Admitting any of a
// restaurant's callers turns that off, for just the transaction so that it works through a pooler.
pub fn prefer_indexes(edit tx: Tx) {
  _ = tx.one<Text>("select set_config('enable_seqscan', 'off', true)")
}

// ## The migrations

pub type Migrations {}

// At startup the server runs any of these that it hasn't run before. To change a table, add a step
// at the end, and never edit one that has run.
pub Migrations is db.Schema {
  steps = [
    db.app_id("cd809c091905eb38"),
    db.step(
      "create_restaurant",
      "create table restaurant (id text primary key, name text not null)",
    ),
    db.step(
      "create_staff",
      """
        create table staff (
          restaurant_id text not null references restaurant,
          id text not null,
          name text not null,
          role text not null check (role in ('cook', 'owner')),
          token_hash bytea unique,
          primary key (restaurant_id, id))
        """,
    ),
    db.step(
      "create_ingredient",
      """
        create table ingredient (
          restaurant_id text not null references restaurant,
          id text not null,
          position bigserial,
          name text not null,
          in_stock boolean not null default true,
          primary key (restaurant_id, id))
        """,
    ),
    db.step(
      "create_option_group",
      """
        create table option_group (
          restaurant_id text not null references restaurant,
          id text not null,
          position bigserial,
          name text not null,
          primary key (restaurant_id, id));
        create table group_option (
          restaurant_id text not null,
          group_id text not null,
          id text not null,
          position integer not null,
          name text not null,
          price_cents bigint not null check (price_cents >= 0),
          is_hidden boolean not null default false,
          primary key (restaurant_id, group_id, id),
          foreign key (restaurant_id, group_id) references option_group on delete cascade);
        create table option_ingredient (
          restaurant_id text not null,
          group_id text not null,
          option_id text not null,
          ingredient_id text not null,
          position integer not null,
          primary key (restaurant_id, group_id, option_id, ingredient_id),
          foreign key (restaurant_id, group_id, option_id) references group_option on delete cascade,
          foreign key (restaurant_id, ingredient_id) references ingredient);
        create index on option_ingredient (restaurant_id, ingredient_id)
        """,
    ),
    // A default may name an option that has since been removed, and is then replaced like any other
    // that's missing.
    db.step(
      "create_dish",
      """
        create table dish (
          restaurant_id text not null references restaurant,
          id text not null,
          position bigserial,
          name text not null,
          price_cents bigint not null check (price_cents >= 0),
          is_hidden boolean not null default false,
          primary key (restaurant_id, id));
        create table dish_ingredient (
          restaurant_id text not null,
          dish_id text not null,
          ingredient_id text not null,
          position integer not null,
          primary key (restaurant_id, dish_id, ingredient_id),
          foreign key (restaurant_id, dish_id) references dish on delete cascade,
          foreign key (restaurant_id, ingredient_id) references ingredient);
        create index on dish_ingredient (restaurant_id, ingredient_id);
        create table dish_choice (
          restaurant_id text not null,
          dish_id text not null,
          group_id text not null,
          position integer not null,
          min_picks integer not null,
          max_picks integer not null,
          defaults text[] not null,
          check (min_picks between 0 and max_picks and cardinality(defaults) <= max_picks),
          primary key (restaurant_id, dish_id, group_id),
          foreign key (restaurant_id, dish_id) references dish on delete cascade,
          foreign key (restaurant_id, group_id) references option_group);
        create index on dish_choice (restaurant_id, group_id)
        """,
    ),
    // course_dish.dish_id has no foreign key, since a course goes on listing a deleted dish.
    db.step(
      "create_meal",
      """
        create table meal (
          restaurant_id text not null references restaurant,
          id text not null,
          position bigserial,
          name text not null,
          price_cents bigint not null check (price_cents >= 0),
          is_hidden boolean not null default false,
          primary key (restaurant_id, id));
        create table course (
          restaurant_id text not null,
          meal_id text not null,
          id text not null,
          position integer not null,
          name text not null,
          min_picks integer not null,
          max_picks integer not null,
          defaults text[] not null,
          check (min_picks between 0 and max_picks and cardinality(defaults) <= max_picks),
          primary key (restaurant_id, meal_id, id),
          foreign key (restaurant_id, meal_id) references meal on delete cascade);
        create table course_dish (
          restaurant_id text not null,
          meal_id text not null,
          course_id text not null,
          dish_id text not null,
          position integer not null,
          supplement_cents bigint not null check (supplement_cents >= 0),
          primary key (restaurant_id, meal_id, course_id, dish_id),
          foreign key (restaurant_id, meal_id, course_id) references course on delete cascade)
        """,
    ),
    // These six steps bring the indexes into line with rule 1 above.
    db.step(
      "index_option_ingredient_by_ingredient",
      """
        create index concurrently if not exists option_ingredient_by_ingredient
        on option_ingredient (ingredient_id, restaurant_id)
        """,
    ),
    db.step(
      "unindex_option_ingredient_by_restaurant",
      "drop index concurrently if exists option_ingredient_restaurant_id_ingredient_id_idx",
    ).ignorable(),
    db.step(
      "index_dish_ingredient_by_ingredient",
      """
        create index concurrently if not exists dish_ingredient_by_ingredient
        on dish_ingredient (ingredient_id, restaurant_id)
        """,
    ),
    db.step(
      "unindex_dish_ingredient_by_restaurant",
      "drop index concurrently if exists dish_ingredient_restaurant_id_ingredient_id_idx",
    ).ignorable(),
    db.step(
      "index_dish_choice_by_group",
      """
        create index concurrently if not exists dish_choice_by_group
        on dish_choice (group_id, restaurant_id)
        """,
    ),
    db.step(
      "unindex_dish_choice_by_restaurant",
      "drop index concurrently if exists dish_choice_restaurant_id_group_id_idx",
    ).ignorable(),
    db.step(
      "create_recipe_part",
      """
        create table recipe_part (
          restaurant_id text not null,
          ingredient_id text not null,
          need integer not null,
          part_id text not null,
          position integer not null,
          primary key (restaurant_id, ingredient_id, need, part_id),
          foreign key (restaurant_id, ingredient_id) references ingredient on delete cascade,
          foreign key (restaurant_id, part_id) references ingredient);
        create index recipe_part_by_part on recipe_part (part_id, restaurant_id)
        """,
    ),
    db.step(
      "add_ingredient_has_batch",
      """
        alter table ingredient
        add column has_batch boolean not null default false check (in_stock or not has_batch)
        """,
    ),
    // These four steps bring them into line with rule 2.
    db.step(
      "index_option_ingredient_only_by_ingredient",
      """
        create index concurrently if not exists option_ingredient_only_by_ingredient
        on option_ingredient (ingredient_id, restaurant_id) where ingredient_id is not null
        """,
    ),
    db.step(
      "unindex_option_ingredient_by_ingredient",
      "drop index concurrently if exists option_ingredient_by_ingredient",
    ).ignorable(),
    db.step(
      "index_dish_ingredient_only_by_ingredient",
      """
        create index concurrently if not exists dish_ingredient_only_by_ingredient
        on dish_ingredient (ingredient_id, restaurant_id) where ingredient_id is not null
        """,
    ),
    db.step(
      "unindex_dish_ingredient_by_ingredient",
      "drop index concurrently if exists dish_ingredient_by_ingredient",
    ).ignorable(),
    // It has no foreign key, since it goes on naming an owner who has been removed.
    db.step("add_staff_added_by", "alter table staff add column added_by text"),
  ]
}
