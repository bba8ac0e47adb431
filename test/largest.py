#!/usr/bin/env python3
"""Fills a new restaurant to every limit in the built server, and calls and times each route on it."""
from concurrent.futures import ThreadPoolExecutor
from harness import call, running_server
from largest_restaurant import (BASE, CATALOG, COURSES, GROUPS, INGREDIENTS, MEALS, NAME, SALT,
                                ids, open_largest, timed)


def starting_prices():
    def cheapest(prices):
        return sum(sorted(prices)[:20])

    groups = {key: cheapest(option["price_cents"] for option in group["options"].values())
              for key, group in CATALOG["groups"].items()}
    options = {key: sum(groups[group] for group in dish["choices"])
               for key, dish in CATALOG["dishes"].items()}
    courses = {key: sum(cheapest(serving["supplement_cents"] + options[dish]
                                 for dish, serving in course["dishes"].items())
                        for course in meal["courses"].values())
               for key, meal in CATALOG["meals"].items()}
    return {kind: [(key, 100_000_000 + cents) for key, cents in added.items()]
            for kind, added in [("dishes", options), ("meals", courses)]}


def restock(ingredient):
    preview = timed("GET", f"/ingredients/{ingredient}/restock")
    assert timed("PUT", f"/ingredients/{ingredient}/stock", {"in_stock": True}) == preview


def check():
    menu = timed("GET", "/menu")
    for kind, prices in starting_prices().items():
        assert [(item["id"], item["from_cents"]) for item in menu[kind]] == prices
        key, cents = prices[0]
        order = timed("GET", f"/menu/{kind}/{key}/orders")["cheapest"]
        assert timed("POST", f"/menu/{kind}/{key}/quote", order)["total_cents"] == cents
        assert timed("POST", f"/menu/{kind}/{key}/quote", {}, 422)["code"] == "too_few"

    with ThreadPoolExecutor(8) as guests:
        assert all(guests.map(lambda _: call("GET", f"{BASE}/menu") == menu, range(8)))

    assert timed("GET", "/catalog") == CATALOG
    assert len(timed("GET", "/staff")) == 200
    for kind, bodies in CATALOG.items():
        key, body = next(iter(bodies.items()))
        timed("PUT", f"/{kind}/{key}", body, 204, with_tag=True)

    everything = 100 * 50 + 500 + 100
    assert len(timed("PUT", f"/ingredients/{SALT}/stock", {"in_stock": False})["taken_off"]) == everything
    assert len(timed("GET", "/off-menu")["off_menu"]) == everything
    restock(SALT)

    # This is the slowest, since most of the menu has to be worked out both before and after it.
    assert timed("PUT", f"/ingredients/{INGREDIENTS[1]}/stock", {"in_stock": False})["prices"]
    restock(INGREDIENTS[1])

    hide = {"is_hidden": True}
    options = CATALOG["groups"][GROUPS[0]]["options"]
    cheapest = min(options, key=lambda key: options[key]["price_cents"])
    assert timed("PUT", f"/groups/{GROUPS[0]}/options/{cheapest}/hidden", hide)["prices"]
    assert timed("PUT", f"/meals/{MEALS[0]}/hidden", hide)["taken_off"] == [{"meal": MEALS[0]}]
    ticked = CATALOG["meals"][MEALS[1]]["courses"][COURSES[0]]["choice"]["defaults"]
    assert timed("PUT", f"/dishes/{ticked[0]}/hidden", hide)["defaults"]
    for kind, name, keys in [("dishes", "dish", ticked[1:4]), ("meals", "meal", MEALS[1:4])]:
        path, *others = [f"/{kind}/{key}" for key in keys]
        assert timed("DELETE", path, retries=others, with_tag=True)["taken_off"] == [{name: keys[0]}]


def check_optional():
    """Sends every dish and meal back with nothing required, and with some of what they name gone."""
    options = CATALOG["groups"][GROUPS[0]]["options"]
    call("PUT", f"{BASE}/groups/{GROUPS[0]}",
         {"name": NAME, "options": dict(zip(ids("new", 50), options.values()))}, 204)
    written = call("GET", f"{BASE}/catalog")
    for body in written["dishes"].values():
        for each in body["choices"].values():
            each["min"] = 0
        body["ingredients"][0] = SALT
    for body in written["meals"].values():
        for each in body["courses"].values():
            each["choice"]["min"] = 0
    for kind in ["dishes", "meals"]:
        for key, body in written[kind].items():
            call("PUT", f"{BASE}/{kind}/{key}", body, 204)
        timed("PUT", f"/{kind}/{key}", body, 204)
    assert call("GET", f"{BASE}/catalog") == written

    assert {meal["from_cents"] for meal in timed("GET", "/menu")["meals"]} == {100_000_000}
    quote = f"/menu/meals/{MEALS[-1]}/quote"
    assert timed("POST", quote, {})["total_cents"] == 100_000_000
    assert {"meal": MEALS[-1]} in timed("PUT", f"/ingredients/{SALT}/stock", {"in_stock": False})["taken_off"]
    assert timed("POST", quote, {}, 422)["code"] == "unavailable"
    reasons = [absence["reasons"][-1]["reason"] for absence in timed("GET", "/off-menu")["off_menu"]]
    assert reasons.count("no_dishes_left") == len(written["meals"])
    restock(SALT)


with running_server():
    open_largest()
    check()
    check_optional()
