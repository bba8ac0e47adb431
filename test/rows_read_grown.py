#!/usr/bin/env python3
"""Counts rows as rows_read.py does, in a restaurant that has outgrown its statistics, or its connections' plans."""
from harness import call, gather_statistics, running_server, sql, stop_autovacuum
from row_counts import (COURSES, GROUPS, INGREDIENTS, MOST_PASSES, ONE, OPTIONS, TWINS,
                        fill, group, ids, put, rows_read, rows_stored, wasteful_requests)

NEEDS = INGREDIENTS[:12]


def small_group(options):
    return {"name": "Group", "options": {key: {"name": "Option", "ingredients": NEEDS} for key in options}}


def open_small(name, count):
    """It's the database's only restaurant, and has one of each thing, with `count` needs, options or courses."""
    with running_server():
        stop_autovacuum()
        sql("set client_min_messages = warning; truncate restaurant cascade")
        call("POST", "/restaurants", {"id": name, "name": name}, 201)
        for key in NEEDS:
            put(name, f"ingredients/{key}", {"name": "Ingredient"})
        put(name, "ingredients/i12", {"name": "Ingredient", "made_from": [NEEDS[:5]] * count})
        for options in [OPTIONS[:5], OPTIONS[:count]]:  # An emptied table isn't planned for as a new one is.
            put(name, "groups/g0", small_group(options))
        for needs in [NEEDS, NEEDS if count else []]:
            put(name, "dishes/d0", {"name": "Dish", "price_cents": 1, "ingredients": needs, "choices": {"g0": ONE}})
        put(name, "meals/m0", {"name": "Meal", "price_cents": 1, "courses": {
            key: {"name": "Course", "choice": ONE, "dishes": {"d0": {}}} for key in COURSES[:count]}})
        gather_statistics()


def wasteful_after_import(count):
    name = f"grown-from-{count}"
    open_small(name, count)
    with running_server():
        fill(name)
    return wasteful_requests(name)


def wasteful_import(count):
    """A connection may keep its plan for a statement that it has run five times, as for a foreign key.

    It only reports its counts as it closes, so these requests are counted together.
    """
    name = f"growing-from-{count}"
    open_small(name, count)
    with running_server():
        for key in INGREDIENTS + TWINS:
            put(name, f"ingredients/{key}", {"name": "Ingredient"})

    small = [("g0", small_group(options)) for options in [[], OPTIONS[:count]] * 6]
    large = [(key, group(options)) for options in [OPTIONS, ids("new", 50)] for key in GROUPS]
    before = rows_read()
    with running_server():
        for key, body in small + large:
            put(name, f"groups/{key}", body)
    read, stored = (rows_read() - before) // len(large), rows_stored()
    if read <= MOST_PASSES * stored:
        return []
    return [f"PUT /restaurants/{name}/groups/:id read {read:,} rows on average, of {stored:,}"]


found = [each for count in [0, 1, 5] for each in wasteful_import(count) + wasteful_after_import(count)]
assert not found, "\n" + "\n".join(found)
