"""What rows_read.py and rows_read_grown.py share: a restaurant, its requests, and the rows that they read."""
import random
from harness import call, running_server, sql, tables, wait_until

MOST_PASSES = 3  # A write that replies with changes loads the catalog twice.

draw = random.Random(1)


def ids(kind, count):
    return [f"{kind}{n}" for n in range(count)]


INGREDIENTS, GROUPS, OPTIONS = ids("i", 300), ids("g", 20), ids("o", 50)
DISHES, MEALS, COURSES = ids("d", 200), ids("m", 40), ids("c", 10)
ONE = {"min": 1, "max": 1}
TWINS = ["salt", "sel"]  # Every option, dish and recipe names both, so a merge has to visit them all.


def ingredient(parts):
    return {"name": "Ingredient", "made_from": [draw.sample(parts, 5) for _ in range(4)] + [TWINS]}


def group(options=OPTIONS):
    return {"name": "Group", "options": {
        key: {"name": "Option", "ingredients": draw.sample(INGREDIENTS, 10) + TWINS} for key in options}}


def dish():
    return {"name": "Dish", "price_cents": 1, "ingredients": draw.sample(INGREDIENTS, 10) + TWINS,
            "choices": {key: ONE for key in draw.sample(GROUPS, 10)}}


def meal():
    return {"name": "Meal", "price_cents": 1, "courses": {
        key: {"name": "Course", "choice": ONE, "dishes": {dish: {} for dish in draw.sample(DISHES, 10)}}
        for key in COURSES}}


def put(name, item, body):
    call("PUT", f"/restaurants/{name}/{item}", body, 204)


def fill(name):
    for kind, keys, body in [("ingredients", INGREDIENTS + TWINS, lambda: {"name": "Ingredient"}),
                             ("groups", GROUPS, group), ("dishes", DISHES, dish), ("meals", MEALS, meal)]:
        for key in keys + ["spare"]:
            put(name, f"{kind}/{key}", body())
    for at, key in list(enumerate(INGREDIENTS + ["spare"]))[5:]:
        put(name, f"ingredients/{key}", ingredient(INGREDIENTS[:at]))


REQUESTS = [
    ("GET", "/menu", None, 200),
    ("GET", "/menu/dishes/d0/orders", None, 200),
    ("GET", "/menu/meals/m0/orders", None, 200),
    ("POST", "/menu/dishes/d0/quote", {}, 422),
    ("POST", "/menu/meals/m0/quote", {}, 422),
    ("PUT", "/ingredients/i0/stock", {"in_stock": False}, 200),
    ("PUT", "/ingredients/i5/batch", {"has_batch": True}, 200),
    ("GET", "/ingredients/i0/restock", None, 200),
    ("GET", "/off-menu", None, 200),
    ("GET", "/catalog", None, 200),
    ("PUT", "/groups/g0/options/o0/hidden", {"is_hidden": True}, 200),
    ("PUT", "/dishes/d0/hidden", {"is_hidden": True}, 200),
    ("PUT", "/meals/m0/hidden", {"is_hidden": True}, 200),
    ("PUT", "/ingredients/i0", {"name": "Salt"}, 204),
    ("PUT", "/ingredients/i299", ingredient(INGREDIENTS[200:299]), 204),
    ("PUT", "/ingredients/i0", ingredient(INGREDIENTS[200:299]), 409),
    ("DELETE", "/ingredients/i6", None, 409),
    ("PUT", "/groups/g0", group(ids("new", 50)), 204),  # This deletes all of its old options.
    ("PUT", "/dishes/d0", dish(), 204),
    ("PUT", "/meals/m0", meal(), 204),
    ("POST", "/ingredients/salt/merge", {"into": "i5"}, 409),
    ("POST", "/ingredients/sel/merge", {"into": "salt"}, 200),
    ("POST", "/ingredients/salt/merge", {"into": "i1"}, 200),
    ("DELETE", "/ingredients/spare", None, 204),
    ("DELETE", "/groups/spare", None, 204),
    ("DELETE", "/dishes/spare", None, 200),
    ("DELETE", "/meals/spare", None, 200),
    ("POST", "/staff", {"name": "Sam", "role": "cook"}, 201),
    ("GET", "/staff", None, 200),
    ("DELETE", "/staff/nobody", None, 404),
]


def rows_read():
    """A connection only reports its counts for certain as it closes, so stop the server first."""
    others = "select pid from pg_stat_activity where datname = current_database() and pid <> pg_backend_pid()"
    wait_until(lambda: not sql(others), "the server's connections have closed")
    return int(sql("""select (select sum(seq_tup_read) from pg_stat_user_tables)
                           + (select sum(idx_tup_read) from pg_stat_user_indexes)"""))


def rows_stored():
    return int(sql("select " + " + ".join(f"(select count(*) from {table})" for table in tables())))


def wasteful_requests(name):
    stored = rows_stored()
    wasteful, before = [], rows_read()
    for method, path, body, status in REQUESTS:
        with running_server():
            call(method, f"/restaurants/{name}{path}", body, status)
        after = rows_read()
        assert after > before, "Postgres isn't counting"
        if after - before > MOST_PASSES * stored:
            wasteful.append(f"{method} /restaurants/{name}{path} read {after - before:,} rows, of {stored:,}")
        before = after
    return wasteful
