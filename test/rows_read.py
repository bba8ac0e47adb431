#!/usr/bin/env python3
"""Counts the rows that Postgres reads for each of a restaurant's routes, whatever its statistics say.

A request may go through the tables a few times, but never once for each option or dish. A count
shows that at a modest size, and doesn't depend on the machine's speed.
"""
from harness import call, gather_statistics, running_server, stop_autovacuum
from row_counts import fill, wasteful_requests


def open_restaurant(name):
    with running_server():
        stop_autovacuum()
        call("POST", "/restaurants", {"id": name, "name": name}, 201)
        fill(name)


open_restaurant("no-statistics")
open_restaurant("in-the-statistics")
found = wasteful_requests("no-statistics")
gather_statistics()
found += wasteful_requests("in-the-statistics")
open_restaurant("newer-than-the-statistics")
found += wasteful_requests("newer-than-the-statistics")
assert not found, "\n" + "\n".join(found)
