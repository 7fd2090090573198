#!/usr/bin/env python3
"""Sends the built server its largest mixture, recipe and plan, amends them, and races requests."""
import datetime
import json
from concurrent.futures import ThreadPoolExecutor

from distillery import MAX_SOURCES, call, day, fill, register, run, send, timed, transfer


def vat_and_finish():
    """Vats as many casks as a mixture may have, and finishes the vatting in as many again."""
    casks = [f"B{n:063}" for n in range(MAX_SOURCES)]
    butts = [f"S{n:063}" for n in range(MAX_SOURCES)]
    register("VAT")
    for n, cask in enumerate(casks):
        register(cask, "bourbon")
        youngest = fill(day(2000, n), cask, 120)

    sources = [{"vessel": cask, "litres": 100, "empties": True} for cask in casks]
    vatting = timed("POST", "/mixtures", {"date": day(2020), "into": "VAT", "sources": sources})["id"]
    for n, butt in enumerate(butts):
        register(butt, "sherry")
        send("POST", "/transfers", transfer(day(2020, n), "VAT", butt, 100))

    sources = [{"vessel": butt, "litres": 90} for butt in butts]
    recipe = {"name": "Largest", "bottling_on": day(2100), "age": 100, "final_cask": "sherry"}
    id = timed("POST", "/recipes", {**recipe, "sources": sources})["id"]
    assert len(timed("GET", f"/recipes/{id}")["sources"]) == MAX_SOURCES

    # The last cask was filled on 2005-06-22, and some of it waited 1,999 days in the vat.
    assessment = timed("GET", f"/recipes/{id}/assessment")
    assert assessment["supportable"] == {"age": 89, "final_cask": "sherry"}, assessment
    assert assessment["earliest_date"] == str(datetime.date(2105, 6, 22) + datetime.timedelta(1999)), assessment
    assert assessment["held_back_by"][0]["component"]["filling"] == youngest, assessment
    assert timed("GET", f"/vessels/{butts[0]}/contents")["component_count"] == MAX_SOURCES

    largest_plans({**recipe, "sources": sources}, butts)

    # A year more in the vat takes a year off its age, unless the vat was really a cask.
    reason = "\N{TUMBLER GLASS}" * 1000
    timed("POST", f"/movements/{vatting}/amendments", {"date": day(2019), "reason": reason})
    assert timed("GET", f"/recipes/{id}/assessment")["supportable"]["age"] == 88
    timed("POST", "/vessels/VAT/amendments", {"material": "wood", "cask_type": "sherry", "reason": reason})
    assert timed("GET", f"/recipes/{id}/assessment")["earliest_date"] == "2105-06-22"

    status, text = call("POST", f"/movements/{vatting}/amendments", {"date": day(2000, 1998), "reason": reason})
    assert (status, json.loads(text)["vessel"]) == (409, casks[-1]), text

    # A page with several of the largest mixtures.
    sources = [{"vessel": butt, "litres": 0.001} for butt in butts]
    for _ in range(10):
        last = send("POST", "/mixtures", {"date": day(2026), "into": "VAT", "sources": sources})["id"]
    assert len(timed("GET", "/movements")["items"][0]["sources"]) == MAX_SOURCES
    timed("POST", f"/movements/{last}/amendments", {"date": day(2026, 1), "reason": reason})
    timed("POST", f"/movements/{last}/void")

    # A page of the longest reasons.
    for n in range(100):
        send("POST", f"/movements/{vatting}/amendments", {"date": day(2018, n), "reason": reason})
    assert [each["reason"] for each in timed("GET", "/amendments")["items"]] == [reason] * 100


def largest_plans(recipe, butts):
    """Plans the most moves and the longest rest for the butts, whose youngest is 100 on `unplanned`."""
    unplanned = datetime.date(2105, 6, 22) + datetime.timedelta(1999)

    def days_later(moves):
        id = timed("POST", "/recipes", {**recipe, "moves": moves, "rest_days": 3650})["id"]
        assert timed("GET", f"/recipes/{id}")["moves"] == moves
        earliest = timed("GET", f"/recipes/{id}/assessment")["earliest_date"]
        return (datetime.date.fromisoformat(earliest) - unplanned).days

    def move(n, sources):
        made = {"material": "wood", "cask_type": "sherry"} if n % 2 else {"material": "steel"}
        return {"date": day(2080, n * 100), **made, "sources": sources}

    # Every move names every butt, and five of them are followed by 100 days in steel.
    assert days_later([move(n, butts) for n in range(10)]) == 3650 + 500

    # The butts go 512 ways, until the last move puts them all in wood. Butt `at` had already waited
    # that many days in the vat.
    def days_in_steel(at):
        days, is_in_steel = at, False
        for n in range(9):
            if at >> n & 1:
                is_in_steel = n % 2 == 0
            days += 100 * is_in_steel
        return days

    moves = [move(n, [butt for at, butt in enumerate(butts) if at >> n & 1]) for n in range(9)]
    longest = max(map(days_in_steel, range(MAX_SOURCES)))
    assert days_later(moves + [move(9, butts)]) == 3650 + longest - 1999


def draw_at_once():
    register("SHARED", "sherry")
    fill(day(2000), "SHARED", 100)
    tanks = [f"T{n}" for n in range(16)]
    for tank in tanks:
        register(tank)

    def draw(tank):
        return call("POST", "/transfers", transfer(day(2020), "SHARED", tank, 10))[0]

    with ThreadPoolExecutor(len(tanks)) as pool:
        statuses = sorted(pool.map(draw, tanks))
    assert statuses == [201] * 10 + [409] * 6, statuses
    assert send("GET", "/vessels/SHARED")["litres"] == 0


def amend_and_record_at_once():
    """Each cask's filling is amended to after a sample that's being recorded from it."""
    requests = []
    for cask in [f"R{n}" for n in range(50)]:
        register(cask, "sherry")
        filling = fill(day(2000), cask, 100)
        requests.append((f"/movements/{filling}/amendments", {"date": day(2021), "reason": "misread"}))
        requests.append(("/withdrawals", {"date": day(2020), "from": cask, "litres": 1}))

    with ThreadPoolExecutor(8) as pool:
        statuses = list(pool.map(lambda request: call("POST", *request)[0], requests))
    assert all(sorted(statuses[at:at + 2]) == [201, 409] for at in range(0, len(statuses), 2)), statuses


run(draw_at_once, amend_and_record_at_once, vat_and_finish)
