#!/usr/bin/env python3
"""Has the built server re-season many casks, and one cask many times, and races that with fillings."""
import json
from concurrent.futures import ThreadPoolExecutor

from distillery import MAX_SOURCES, call, day, fill, register, run, send, timed, transfer


def season(code, cask_type):
    send("POST", f"/vessels/{code}/seasonings", {"cask_type": cask_type})


def season_and_fill_at_once():
    """Each cask's filling is in the type that the cask ends up with."""
    casks = [f"E{n}" for n in range(50)]
    requests = []
    for n, cask in enumerate(casks):
        register(cask, "bourbon")
        pair = [
            (f"/vessels/{cask}/seasonings", {"cask_type": "sherry"}),
            ("/fillings", {"date": day(2020), "into": cask, "litres": 1}),
        ]
        requests += reversed(pair) if n % 2 else pair

    with ThreadPoolExecutor(8) as pool:
        statuses = dict(pool.map(lambda request: (request[0], call("POST", *request)[0]), requests))
    for cask in casks:
        cask_type = {201: "sherry", 409: "bourbon"}[statuses[f"/vessels/{cask}/seasonings"]]
        assert send("GET", f"/vessels/{cask}")["cask_type"] == cask_type
        assert send("GET", f"/vessels/{cask}/contents")["youngest"]["final_cask"] == cask_type


def after_the_largest_mixture():
    """Re-seasons every cask that it emptied, which changes nothing about their whisky."""
    casks = [f"B{n:063}" for n in range(MAX_SOURCES)]
    longest_type = "s" * 64
    send("PUT", f"/rules/cask-types/{longest_type}", {"finish_days": 1})
    register("VAT")
    for cask in casks:
        register(cask, "bourbon")
        fill(day(2000), cask, 100)

    sources = [{"vessel": cask, "litres": 100} for cask in casks]
    vatting = timed("POST", "/mixtures", {"date": day(2020), "into": "VAT", "sources": sources})["id"]
    before = timed("GET", "/vessels/VAT/contents")
    for cask in casks:
        season(cask, longest_type)
    assert timed("GET", "/vessels/VAT/contents") == before

    status, text = call("POST", f"/movements/{vatting}/void")
    assert (status, json.loads(text)["code"]) == (409, "reseasoned"), text


def reseasoned_daily():
    """Takes the same whisky out of a cask each day, and puts it back once that has the other type."""
    types = ["bourbon", "sherry"] * 500
    register("OFTEN", types[0])
    register("WAITING")
    fill(day(2000), "OFTEN", 10)
    for n in range(1, len(types)):
        send("POST", "/transfers", transfer(day(2000, n), "OFTEN", "WAITING", 10))
        season("OFTEN", types[n])
        last = send("POST", "/transfers", transfer(day(2000, n), "WAITING", "OFTEN", 10))["id"]

    def types_shown(vessel):
        periods = timed("GET", f"/vessels/{vessel}/contents")["youngest"]["periods"]
        return [period["cask_type"] for period in periods[::2]]

    assert types_shown("OFTEN") == types

    listed = timed("GET", "/vessels/OFTEN/seasonings")["items"]
    assert [each["old_cask_type"] for each in listed] == types[:100]
    types[99] = "bourbon"
    timed("POST", f"/seasonings/{listed[99]['id']}/amendments", {"old_cask_type": "bourbon", "reason": "misread"})
    assert types_shown("OFTEN") == types

    timed("POST", f"/movements/{last}/void")
    timed("POST", "/vessels/OFTEN/amendments", {"material": "steel", "reason": "misread"})
    timed("POST", "/vessels/OFTEN/amendments", {"material": "wood", "cask_type": "sherry", "reason": "misread"})
    assert types_shown("WAITING") == ["sherry"] * (len(types) - 1)


run(season_and_fill_at_once, after_the_largest_mixture, reseasoned_daily)
