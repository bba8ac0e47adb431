#!/usr/bin/env python3
"""Gives the largest restaurant the largest recipes, and times the routes that follow them."""
from harness import call, running_server, sql
from largest_restaurant import BASE, CATALOG, INGREDIENTS, MEALS, NAME, SALT, draw, open_largest, timed


def add_recipes():
    """Each is as large as it can be, and its parts were created after it, so the first is the deepest."""
    rows = []
    for at, key in enumerate(INGREDIENTS[:-5]):
        later = INGREDIENTS[at + 1:]
        needs = [later[:5]] + [draw.sample(later, 5) for _ in range(9)]
        CATALOG["ingredients"][key]["made_from"] = needs
        rows += [f"big,{key},{need},{part},{position}\n"
                 for need, parts in enumerate(needs) for position, part in enumerate(parts)]

    # A PUT for each would add a minute in all, so only the slowest is sent.
    sql("copy recipe_part from stdin csv", "".join(rows))
    timed("PUT", f"/ingredients/{SALT}", CATALOG["ingredients"][SALT], 204)


def check_recipes():
    assert timed("GET", "/catalog") == CATALOG
    assert len(timed("GET", "/menu")["meals"]) == len(MEALS)
    order = timed("GET", f"/menu/meals/{MEALS[0]}/orders")["cheapest"]
    timed("POST", f"/menu/meals/{MEALS[0]}/quote", order)

    raw = INGREDIENTS[-5:]
    circle = {"name": NAME, "made_from": [[SALT]]}
    assert timed("PUT", f"/ingredients/{raw[0]}", circle, 409)["code"] == "circular"
    assert timed("DELETE", f"/ingredients/{raw[0]}", None, 409)["code"] == "in_use"
    assert not timed("PUT", f"/ingredients/{SALT}/batch", {"has_batch": True})["taken_off"]

    sql(f"update ingredient set in_stock = false where id in {tuple(raw[1:])}")
    assert {"meal": MEALS[-1]} in timed("PUT", f"/ingredients/{raw[0]}/stock", {"in_stock": False})["taken_off"]
    assert {"meal": MEALS[-1]} in timed("GET", f"/ingredients/{raw[0]}/restock")["brought_back"]

    # This is the longest report, since each ingredient is waiting for all of those after it.
    sql("update ingredient set in_stock = false, has_batch = false")
    waiting = [each["waiting_for"] for each in timed("GET", "/off-menu")["cannot_make"]]
    assert waiting == [INGREDIENTS[at + 1:] for at in range(995)]


def check_merge():
    """Nearly every option, dish and need names three duplicates, one for each try that `timed` may make."""
    kept, *duplicates = INGREDIENTS[-4:]
    sql("update ingredient set in_stock = true")
    for table, column in [("option_ingredient", "ingredient_id"), ("dish_ingredient", "ingredient_id"),
                          ("recipe_part", "part_id")]:
        sql(f"""delete from {table} where {column} in {tuple(duplicates)};
                update {table} set {column} = (array{duplicates})[position]
                where restaurant_id = 'big' and position in (1, 2, 3)""")

    expected = call("GET", f"{BASE}/catalog")
    path, *others = [f"/ingredients/{key}/merge" for key in duplicates]
    assert timed("POST", path, {"into": SALT}, 409)["code"] == "circular"
    assert not any(timed("POST", path, {"into": kept}, retries=others, with_tag=True).values())

    found = call("GET", f"{BASE}/catalog")
    merged = [duplicates[0]] + [key for key in duplicates[1:] if key not in found["ingredients"]]

    def renamed(named):
        return list(dict.fromkeys(kept if key in merged else key for key in named))

    for key in merged:
        del expected["ingredients"][key]
    for body in expected["ingredients"].values():
        body["made_from"] = [renamed(need) for need in body["made_from"]]
    options = [option for group in expected["groups"].values() for option in group["options"].values()]
    for body in options + list(expected["dishes"].values()):
        body["ingredients"] = renamed(body["ingredients"])
    assert found == expected


with running_server():
    open_largest()
    add_recipes()
    check_recipes()
    check_merge()
