#!/usr/bin/env python3
"""Sends the built server long histories of vessels that are never emptied."""
from distillery import MAX_SOURCES, day, fill, register, run, send, timed, transfer


def solera():
    """Tops up a vat that's never emptied, and takes some of it out and back, each week for ten years."""
    weeks = 520
    register("SOLERA", "sherry")
    register("SIDE")
    for week in range(weeks):
        fill(day(2000, week * 7), "SOLERA", 10)
        send("POST", "/transfers", transfer(day(2000, week * 7 + 1), "SOLERA", "SIDE", 5))
        send("POST", "/transfers", transfer(day(2000, week * 7 + 2), "SIDE", "SOLERA", 5))

    contents = timed("GET", f"/vessels/SOLERA/contents?on={day(2100)}")
    assert contents["component_count"] == weeks
    oldest = contents["components"][0]
    assert oldest["days_in_wood"] == 36525 - weeks and len(oldest["periods"]) == 2 * weeks + 1


def spirit_vat():
    """Fills a cask each day from a vat of new spirit that's never emptied, and blends them all.

    The vat also has what's left of a leaking cask that was tipped back into it."""
    casks = [f"N{n}" for n in range(MAX_SOURCES)]
    register("SPIRIT")
    register("LEAKING", "bourbon")
    fill(day(1999), "LEAKING", 120)
    send("POST", "/transfers", transfer(day(1999, 1), "LEAKING", "SPIRIT", 100))
    for n, cask in enumerate(casks):
        register(cask, "bourbon")
        fill(day(2000, n), "SPIRIT", 130)
        send("POST", "/transfers", transfer(day(2000, n), "SPIRIT", cask, 120))

    sources = [{"vessel": cask, "litres": 1} for cask in casks]
    recipe = {"name": "Every day", "bottling_on": day(2100), "age": 100, "sources": sources}
    id = send("POST", "/recipes", recipe)["id"]
    assert timed("GET", f"/recipes/{id}/assessment")["earliest_date"] == "2105-06-22"


run(solera, spirit_vat)
