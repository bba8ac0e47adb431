#!/usr/bin/env python3
"""Reads the menu and marks stock straight after an import, while Postgres still takes the restaurant to be tiny."""
import time
from concurrent.futures import ThreadPoolExecutor
from harness import MOST_SECONDS, call, gather_statistics, running_server, stop_autovacuum

BASE = "/restaurants/first"
INGREDIENTS = [f"i{n}" for n in range(30)]


def group(options, needs):
    return {"name": "Group", "options": {f"o{n}": {"name": "Option", "ingredients": needs} for n in range(options)}}


with running_server():
    stop_autovacuum()
    call("POST", "/restaurants", {"id": "first", "name": "First"}, 201)
    for key in INGREDIENTS:
        call("PUT", f"{BASE}/ingredients/{key}", {"name": key}, 204)
    call("PUT", f"{BASE}/groups/g0", group(5, INGREDIENTS[:12]), 204)
    gather_statistics("option_ingredient")  # Autovacuum would within a minute, since only it has over 50 rows.
    for n in range(1, 100):
        call("PUT", f"{BASE}/groups/g{n}", group(50, INGREDIENTS), 204)

    started = time.monotonic()
    with ThreadPoolExecutor(2) as callers:
        menu = callers.submit(call, "GET", f"{BASE}/menu")
        stock = callers.submit(call, "PUT", f"{BASE}/ingredients/i0/stock", {"in_stock": False})
    seconds = time.monotonic() - started
    assert menu.result()["name"] == "First"
    assert len(stock.result()["taken_off"]) == 4955
    assert seconds < MOST_SECONDS, f"they took {seconds:.1f} s"
