#!/usr/bin/env python3
"""Fills one restaurant to every limit in the built server, and calls each route on it."""
import json, os, subprocess, time, urllib.error, urllib.request
from concurrent.futures import ThreadPoolExecutor

TOKEN = "a token for this script only"
BASE = "/restaurants/big"


def call(method, path, body=None, expect=200):
    request = urllib.request.Request(
        os.environ["URL"] + path,
        data=None if body is None else json.dumps(body, separators=(",", ":")).encode(),
        method=method,
        headers={"authorization": f"Bearer {TOKEN}", "content-type": "application/json"},
    )
    try:
        reply = urllib.request.urlopen(request, timeout=120)
    except urllib.error.HTTPError as refusal:
        reply = refusal
    text = reply.read()
    assert reply.status == expect, (method, path, reply.status, text[:300])
    return json.loads(text) if text.startswith((b"{", b"[")) else None


def timed(method, path, body=None):
    started = time.monotonic()
    reply = call(method, BASE + path, body)
    print(f"{time.monotonic() - started:5.2f} s  {method} {path.replace('x', '')}", flush=True)
    return reply


def ids(kind, count):
    return [f"{kind}-{n}".rjust(40, "x") for n in range(count)]


def run_of(items, start, count):
    return [items[(start + n) % len(items)] for n in range(count)]


NAME = "\N{HAMBURGER}" * 100
INGREDIENTS, GROUPS, OPTIONS = ids("i", 1000), ids("g", 100), ids("o", 50)
DISHES, MEALS, COURSES = ids("d", 500), ids("m", 100), ids("c", 10)
SALT = INGREDIENTS[0]  # Every option needs it.


def group(n):
    return {"name": NAME, "options": {
        option: {
            "name": NAME,
            "price_cents": 100_000_000 - at,
            "ingredients": [SALT] + run_of(INGREDIENTS[1:], n + at, 29),
        } for at, option in enumerate(OPTIONS)}}


def dish(n):
    choice = {"min": 20, "max": 20, "defaults": OPTIONS[:20]}
    return {"name": NAME, "price_cents": 100_000_000, "ingredients": run_of(INGREDIENTS[1:], n, 30),
            "choices": {group: choice for group in run_of(GROUPS, n, 10)}}


def meal(n):
    offered = run_of(DISHES, n, 50)
    course = {"name": NAME, "choice": {"min": 20, "max": 20, "defaults": offered[:20]},
              "dishes": {dish: {"supplement_cents": 1} for dish in offered}}
    return {"name": NAME, "price_cents": 100_000_000, "courses": {key: course for key in COURSES}}


def fill():
    call("POST", "/restaurants", {"id": "big", "name": NAME}, 201)
    for kind, keys, describe in [("ingredients", INGREDIENTS, lambda _: {"name": NAME}),
                                 ("groups", GROUPS, group), ("dishes", DISHES, dish),
                                 ("meals", MEALS, meal)]:
        for n, key in enumerate(keys):
            call("PUT", f"{BASE}/{kind}/{key}", describe(n), 204)
        assert call("PUT", f"{BASE}/{kind}/extra", describe(0), 409)["code"] == "too_many"
        call("PUT", f"{BASE}/{kind}/{keys[0]}", describe(0), 204)

    for _ in range(200):
        call("POST", f"{BASE}/staff", {"name": NAME, "role": "cook"}, 201)
    call("POST", f"{BASE}/staff", {"name": NAME, "role": "cook"}, 409)


def check():
    options_cents = 10 * sum(100_000_000 - at for at in range(30, 50))
    prices = {"dishes": 100_000_000 + options_cents, "meals": 100_000_000 + 200 * (1 + options_cents)}
    menu = timed("GET", "/menu")
    for kind, keys in [("dishes", DISHES), ("meals", MEALS)]:
        assert [(item["id"], item["from_cents"]) for item in menu[kind]] == [(key, prices[kind]) for key in keys]
        order = timed("GET", f"/menu/{kind}/{keys[0]}/orders")["cheapest"]
        assert timed("POST", f"/menu/{kind}/{keys[0]}/quote", order)["total_cents"] == prices[kind]

    with ThreadPoolExecutor(8) as guests:
        assert all(guests.map(lambda _: call("GET", f"{BASE}/menu") == menu, range(8)))

    assert timed("GET", "/catalog")["groups"][GROUPS[7]] == group(7)
    assert len(timed("GET", "/staff")) == 200

    everything = 100 * 50 + 500 + 100
    assert len(timed("PUT", f"/ingredients/{SALT}/stock", {"in_stock": False})["taken_off"]) == everything
    assert len(timed("GET", "/off-menu")["off_menu"]) == everything
    preview = timed("GET", f"/ingredients/{SALT}/restock")
    assert timed("PUT", f"/ingredients/{SALT}/stock", {"in_stock": True}) == preview

    hide = {"is_hidden": True}
    assert timed("PUT", f"/groups/{GROUPS[0]}/options/{OPTIONS[49]}/hidden", hide)["prices"]
    assert timed("PUT", f"/dishes/{DISHES[0]}/hidden", hide)["defaults"]
    assert timed("PUT", f"/meals/{MEALS[0]}/hidden", hide)["taken_off"] == [{"meal": MEALS[0]}]
    assert timed("DELETE", f"/dishes/{DISHES[1]}")["taken_off"] == [{"dish": DISHES[1]}]
    assert timed("DELETE", f"/meals/{MEALS[1]}")["taken_off"] == [{"meal": MEALS[1]}]


def wait_until_up():
    for _ in range(600):
        try:
            return call("GET", "/healthz")
        except OSError:
            time.sleep(0.1)
    raise SystemExit("the server didn't start")


server = subprocess.Popen([os.environ["PROGRAM"]], env={**os.environ, "ADMIN_TOKEN": TOKEN})
try:
    wait_until_up()
    fill()
    check()
finally:
    server.terminate()
    server.wait()
