#!/usr/bin/env python3
"""Times the built server on a kitchen in which each of 1,000 ingredients is made from the two before it."""
import time
from harness import MOST_SECONDS, call, running_server

IDS = [f"i{n}" for n in range(1, 1001)]


def timed(method, path, body=None, expect=200):
    started = time.monotonic()
    reply = call(method, "/restaurants/deep" + path, body, expect)
    assert time.monotonic() - started < MOST_SECONDS, f"{method} {path} took over {MOST_SECONDS} s"
    return reply


def needs(at):
    return [[part] for part in IDS[max(at - 2, 0):at]]


with running_server():
    call("POST", "/restaurants", {"id": "deep", "name": "Deep"}, 201)
    for at, key in enumerate(IDS):
        timed("PUT", f"/ingredients/{key}", {"name": key, "made_from": needs(at)}, 204)
    timed("PUT", "/dishes/stew", {"name": "Stew", "price_cents": 1, "ingredients": ["i1000"]}, 204)

    assert timed("PUT", "/ingredients/i1/stock", {"in_stock": False})["taken_off"] == [{"dish": "stew"}]
    assert timed("GET", "/off-menu")["cannot_make"] == [
        {"id": IDS[at], "unmet": needs(at), "waiting_for": ["i1"]} for at in range(1, 1000)]
    assert timed("GET", "/ingredients/i1/restock")["brought_back"] == [{"dish": "stew"}]
    circle = {"name": "i1", "made_from": [["i1000"]]}
    assert timed("PUT", "/ingredients/i1", circle, 409)["code"] == "circular"
    assert timed("POST", "/ingredients/i1/merge", {"into": "i1000"}, 409)["code"] == "circular"
    assert timed("POST", "/ingredients/i1000/merge", {"into": "i1"})["brought_back"] == []
    assert timed("GET", "/catalog")["dishes"]["stew"]["ingredients"] == ["i1"]
