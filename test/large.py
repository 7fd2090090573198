#!/usr/bin/env python3
"""Sends the built server its largest mixture and recipe, and many draws at once."""
import datetime
from concurrent.futures import ThreadPoolExecutor

from distillery import MAX_SOURCES, call, day, fill, register, run, send, timed, transfer


def vat_and_finish():
    """Vats as many casks as a mixture may have, and finishes the vatting in as many again."""
    casks = [f"B{n:063}" for n in range(MAX_SOURCES)]
    butts = [f"S{n:063}" for n in range(MAX_SOURCES)]
    register("VAT")
    for n, cask in enumerate(casks):
        register(cask, "bourbon")
        youngest = fill(day(2000, n), cask, 120)

    sources = [{"vessel": cask, "litres": 100, "empties": True} for cask in casks]
    timed("POST", "/mixtures", {"date": day(2020), "into": "VAT", "sources": sources})
    for n, butt in enumerate(butts):
        register(butt, "sherry")
        send("POST", "/transfers", transfer(day(2020, n), "VAT", butt, 100))

    sources = [{"vessel": butt, "litres": 90} for butt in butts]
    recipe = {"name": "Largest", "bottling_on": day(2100), "age": 100, "final_cask": "sherry"}
    id = timed("POST", "/recipes", {**recipe, "sources": sources})["id"]
    assert len(timed("GET", f"/recipes/{id}")["sources"]) == MAX_SOURCES

    # The last cask was filled on 2005-06-22, and some of it waited 1,999 days in the vat.
    assessment = timed("GET", f"/recipes/{id}/assessment")
    assert assessment["supportable"] == {"age": 89, "final_cask": "sherry"}, assessment
    assert assessment["earliest_date"] == str(datetime.date(2105, 6, 22) + datetime.timedelta(1999)), assessment
    assert assessment["held_back_by"][0]["component"]["filling"] == youngest, assessment
    assert timed("GET", f"/vessels/{butts[0]}/contents")["component_count"] == MAX_SOURCES

    # A page with several of the largest mixtures.
    sources = [{"vessel": butt, "litres": 0.001} for butt in butts]
    for _ in range(10):
        last = send("POST", "/mixtures", {"date": day(2026), "into": "VAT", "sources": sources})["id"]
    assert len(timed("GET", "/movements")["items"][0]["sources"]) == MAX_SOURCES
    timed("POST", f"/movements/{last}/void")


def draw_at_once():
    register("SHARED", "sherry")
    fill(day(2000), "SHARED", 100)
    tanks = [f"T{n}" for n in range(16)]
    for tank in tanks:
        register(tank)

    def draw(tank):
        return call("POST", "/transfers", transfer(day(2020), "SHARED", tank, 10))[0]

    with ThreadPoolExecutor(len(tanks)) as pool:
        statuses = sorted(pool.map(draw, tanks))
    assert statuses == [201] * 10 + [409] * 6, statuses
    assert send("GET", "/vessels/SHARED")["litres"] == 0


run(draw_at_once, vat_and_finish)
