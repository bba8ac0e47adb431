#!/usr/bin/env python3
"""Fills a new restaurant to every limit in the built server, and calls and times each route on it."""
import random, time
from concurrent.futures import ThreadPoolExecutor
from harness import call, gather_statistics, running_server, send, stop_autovacuum

BASE = "/restaurants/big"
MOST_SECONDS = 5  # The slowest request takes under 2 s, and the rest allows for a slower machine.


def timed(method, path, body=None, expect=200, retries=None, with_tag=False):
    """Returns the first reply. A slow request gets two more tries, in case the machine was busy."""
    replies = []
    for each in [path] + (retries or [path, path]):
        headers = {"if-match": send("HEAD", f"{BASE}/catalog").headers["etag"]} if with_tag else {}
        started = time.monotonic()
        replies.append(call(method, BASE + each, body, expect, headers))
        seconds = time.monotonic() - started
        print(f"{seconds:5.2f} s  {method} {each.replace('x', '')}", flush=True)
        if seconds < MOST_SECONDS:
            return replies[0]
    raise AssertionError(f"{method} {path} took over {MOST_SECONDS} s, three times")


def ids(kind, count):
    return [f"{kind}-{n}".rjust(40, "x") for n in range(count)]


NAME = "\N{HAMBURGER}" * 100
INGREDIENTS, GROUPS, OPTIONS = ids("i", 1000), ids("g", 100), ids("o", 50)
DISHES, MEALS, COURSES = ids("d", 500), ids("m", 100), ids("c", 10)
SALT = INGREDIENTS[0]  # Every option needs it.


# Drawn prices and ingredients are slower to sort and look up than regular ones.
draw = random.Random(1)


def price():
    return draw.randint(99_000_000, 100_000_000)


def group():
    return {"name": NAME, "options": {
        option: {
            "name": NAME,
            "price_cents": price(),
            "ingredients": [SALT] + draw.sample(INGREDIENTS[1:], 29),
        } for option in OPTIONS}}


def choice(candidates):
    return {"min": 20, "max": 20, "defaults": draw.sample(candidates, 20)}


def dish():
    return {"name": NAME, "price_cents": 100_000_000, "ingredients": draw.sample(INGREDIENTS[1:], 30),
            "choices": {group: choice(OPTIONS) for group in draw.sample(GROUPS, 10)}}


def course():
    offered = draw.sample(DISHES, 50)
    return {"name": NAME, "choice": choice(offered),
            "dishes": {dish: {"supplement_cents": price()} for dish in offered}}


def meal():
    return {"name": NAME, "price_cents": 100_000_000, "courses": {key: course() for key in COURSES}}


CATALOG = {
    "ingredients": {key: {"name": NAME, "made_from": []} for key in INGREDIENTS},
    "groups": {key: group() for key in GROUPS},
    "dishes": {key: dish() for key in DISHES},
    "meals": {key: meal() for key in MEALS},
}


def starting_prices():
    def cheapest(prices):
        return sum(sorted(prices)[:20])

    groups = {key: cheapest(option["price_cents"] for option in group["options"].values())
              for key, group in CATALOG["groups"].items()}
    options = {key: sum(groups[group] for group in dish["choices"])
               for key, dish in CATALOG["dishes"].items()}
    courses = {key: sum(cheapest(serving["supplement_cents"] + options[dish]
                                 for dish, serving in course["dishes"].items())
                        for course in meal["courses"].values())
               for key, meal in CATALOG["meals"].items()}
    return {kind: [(key, 100_000_000 + cents) for key, cents in added.items()]
            for kind, added in [("dishes", options), ("meals", courses)]}


def open_neighbour():
    call("POST", "/restaurants", {"id": "small", "name": "Small"}, 201)
    for kind, keys, body in [
        ("ingredients", INGREDIENTS[:30], {"name": "Salt"}),
        ("groups", GROUPS[:5], {"name": "Sides", "options": {
            key: {"name": "Side", "ingredients": INGREDIENTS[:30]} for key in OPTIONS[:5]}}),
        ("dishes", DISHES[:20], {"name": "Soup", "price_cents": 1, "ingredients": INGREDIENTS[:30]}),
    ]:
        for key in keys:
            call("PUT", f"/restaurants/small/{kind}/{key}", body, 204)


def fill():
    call("POST", "/restaurants", {"id": "big", "name": NAME}, 201)
    for kind, bodies in CATALOG.items():
        for key, body in bodies.items():
            call("PUT", f"{BASE}/{kind}/{key}", body, 204)
        assert call("PUT", f"{BASE}/{kind}/extra", body, 409)["code"] == "too_many"
        timed("PUT", f"/{kind}/{key}", body, 204)

    for _ in range(200):
        call("POST", f"{BASE}/staff", {"name": NAME, "role": "cook"}, 201)
    call("POST", f"{BASE}/staff", {"name": NAME, "role": "cook"}, 409)


def restock(ingredient):
    preview = timed("GET", f"/ingredients/{ingredient}/restock")
    assert timed("PUT", f"/ingredients/{ingredient}/stock", {"in_stock": True}) == preview


def check():
    menu = timed("GET", "/menu")
    for kind, prices in starting_prices().items():
        assert [(item["id"], item["from_cents"]) for item in menu[kind]] == prices
        key, cents = prices[0]
        order = timed("GET", f"/menu/{kind}/{key}/orders")["cheapest"]
        assert timed("POST", f"/menu/{kind}/{key}/quote", order)["total_cents"] == cents
        assert timed("POST", f"/menu/{kind}/{key}/quote", {}, 422)["code"] == "too_few"

    with ThreadPoolExecutor(8) as guests:
        assert all(guests.map(lambda _: call("GET", f"{BASE}/menu") == menu, range(8)))

    assert timed("GET", "/catalog") == CATALOG
    assert len(timed("GET", "/staff")) == 200
    for kind, bodies in CATALOG.items():
        key, body = next(iter(bodies.items()))
        timed("PUT", f"/{kind}/{key}", body, 204, with_tag=True)

    everything = 100 * 50 + 500 + 100
    assert len(timed("PUT", f"/ingredients/{SALT}/stock", {"in_stock": False})["taken_off"]) == everything
    assert len(timed("GET", "/off-menu")["off_menu"]) == everything
    restock(SALT)

    # This is the slowest, since most of the menu has to be worked out both before and after it.
    assert timed("PUT", f"/ingredients/{INGREDIENTS[1]}/stock", {"in_stock": False})["prices"]
    restock(INGREDIENTS[1])

    hide = {"is_hidden": True}
    options = CATALOG["groups"][GROUPS[0]]["options"]
    cheapest = min(options, key=lambda key: options[key]["price_cents"])
    assert timed("PUT", f"/groups/{GROUPS[0]}/options/{cheapest}/hidden", hide)["prices"]
    assert timed("PUT", f"/meals/{MEALS[0]}/hidden", hide)["taken_off"] == [{"meal": MEALS[0]}]
    ticked = CATALOG["meals"][MEALS[1]]["courses"][COURSES[0]]["choice"]["defaults"]
    assert timed("PUT", f"/dishes/{ticked[0]}/hidden", hide)["defaults"]
    for kind, name, keys in [("dishes", "dish", ticked[1:4]), ("meals", "meal", MEALS[1:4])]:
        path, *others = [f"/{kind}/{key}" for key in keys]
        assert timed("DELETE", path, retries=others, with_tag=True)["taken_off"] == [{name: keys[0]}]


def check_optional():
    """Sends every dish and meal back with nothing required, and with some of what they name gone."""
    options = CATALOG["groups"][GROUPS[0]]["options"]
    call("PUT", f"{BASE}/groups/{GROUPS[0]}",
         {"name": NAME, "options": dict(zip(ids("new", 50), options.values()))}, 204)
    written = call("GET", f"{BASE}/catalog")
    for body in written["dishes"].values():
        for each in body["choices"].values():
            each["min"] = 0
        body["ingredients"][0] = SALT
    for body in written["meals"].values():
        for each in body["courses"].values():
            each["choice"]["min"] = 0
    for kind in ["dishes", "meals"]:
        for key, body in written[kind].items():
            call("PUT", f"{BASE}/{kind}/{key}", body, 204)
        timed("PUT", f"/{kind}/{key}", body, 204)
    assert call("GET", f"{BASE}/catalog") == written

    assert {meal["from_cents"] for meal in timed("GET", "/menu")["meals"]} == {100_000_000}
    quote = f"/menu/meals/{MEALS[-1]}/quote"
    assert timed("POST", quote, {})["total_cents"] == 100_000_000
    assert {"meal": MEALS[-1]} in timed("PUT", f"/ingredients/{SALT}/stock", {"in_stock": False})["taken_off"]
    assert timed("POST", quote, {}, 422)["code"] == "unavailable"
    reasons = [absence["reasons"][-1]["reason"] for absence in timed("GET", "/off-menu")["off_menu"]]
    assert reasons.count("no_dishes_left") == len(written["meals"])
    restock(SALT)


def open_largest():
    stop_autovacuum()
    open_neighbour()
    gather_statistics()  # So Postgres expects the big restaurant to have no rows.
    fill()


if __name__ == "__main__":
    with running_server():
        open_largest()
        check()
        check_optional()
