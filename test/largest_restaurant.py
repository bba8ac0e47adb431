"""What largest.py and largest_recipes.py share: a restaurant at every limit, and a way to time it."""
import random, time
from harness import MOST_SECONDS, call, gather_statistics, send, stop_autovacuum

BASE = "/restaurants/big"


def timed(method, path, body=None, expect=200, retries=None, with_tag=False):
    """Returns the first reply. A slow request gets two more tries, in case the machine was busy."""
    replies = []
    for each in [path] + (retries or [path, path]):
        headers = {"if-match": send("HEAD", f"{BASE}/catalog").headers["etag"]} if with_tag else {}
        started = time.monotonic()
        replies.append(call(method, BASE + each, body, expect, headers))
        seconds = time.monotonic() - started
        print(f"{seconds:5.2f} s  {method} {each.replace('x', '')}", flush=True)
        if seconds < MOST_SECONDS:
            return replies[0]
    raise AssertionError(f"{method} {path} took over {MOST_SECONDS} s, three times")


def ids(kind, count):
    return [f"{kind}-{n}".rjust(40, "x") for n in range(count)]


NAME = "\N{HAMBURGER}" * 100
INGREDIENTS, GROUPS, OPTIONS = ids("i", 1000), ids("g", 100), ids("o", 50)
DISHES, MEALS, COURSES = ids("d", 500), ids("m", 100), ids("c", 10)
SALT = INGREDIENTS[0]  # Every option needs it.


# Drawn prices and ingredients are slower to sort and look up than regular ones.
draw = random.Random(1)


def price():
    return draw.randint(99_000_000, 100_000_000)


def group():
    return {"name": NAME, "options": {
        option: {
            "name": NAME,
            "price_cents": price(),
            "ingredients": [SALT] + draw.sample(INGREDIENTS[1:], 29),
        } for option in OPTIONS}}


def choice(candidates):
    return {"min": 20, "max": 20, "defaults": draw.sample(candidates, 20)}


def dish():
    return {"name": NAME, "price_cents": 100_000_000, "ingredients": draw.sample(INGREDIENTS[1:], 30),
            "choices": {group: choice(OPTIONS) for group in draw.sample(GROUPS, 10)}}


def course():
    offered = draw.sample(DISHES, 50)
    return {"name": NAME, "choice": choice(offered),
            "dishes": {dish: {"supplement_cents": price()} for dish in offered}}


def meal():
    return {"name": NAME, "price_cents": 100_000_000, "courses": {key: course() for key in COURSES}}


CATALOG = {
    "ingredients": {key: {"name": NAME, "made_from": []} for key in INGREDIENTS},
    "groups": {key: group() for key in GROUPS},
    "dishes": {key: dish() for key in DISHES},
    "meals": {key: meal() for key in MEALS},
}


def open_neighbour():
    call("POST", "/restaurants", {"id": "small", "name": "Small"}, 201)
    for kind, keys, body in [
        ("ingredients", INGREDIENTS[:30], {"name": "Salt"}),
        ("groups", GROUPS[:5], {"name": "Sides", "options": {
            key: {"name": "Side", "ingredients": INGREDIENTS[:30]} for key in OPTIONS[:5]}}),
        ("dishes", DISHES[:20], {"name": "Soup", "price_cents": 1, "ingredients": INGREDIENTS[:30]}),
    ]:
        for key in keys:
            call("PUT", f"/restaurants/small/{kind}/{key}", body, 204)


def fill():
    call("POST", "/restaurants", {"id": "big", "name": NAME}, 201)
    for kind, bodies in CATALOG.items():
        for key, body in bodies.items():
            call("PUT", f"{BASE}/{kind}/{key}", body, 204)
        assert call("PUT", f"{BASE}/{kind}/extra", body, 409)["code"] == "too_many"
        timed("PUT", f"/{kind}/{key}", body, 204)

    for _ in range(200):
        call("POST", f"{BASE}/staff", {"name": NAME, "role": "cook"}, 201)
    call("POST", f"{BASE}/staff", {"name": NAME, "role": "cook"}, 409)


def open_largest():
    stop_autovacuum()
    open_neighbour()
    gather_statistics()  # So Postgres expects the big restaurant to have no rows.
    fill()
