#!/usr/bin/env python3
"""Sends the built server its largest mixture and recipe, a long history, and many draws at once."""
import datetime
import http.client
import json
import os
import subprocess
import time
from concurrent.futures import ThreadPoolExecutor

TOKEN = "the admin's token for this script"
MAX_SOURCES = 2000


def call(method, path, body=None):
    connection = http.client.HTTPConnection("127.0.0.1", int(os.environ["PORT"]), timeout=60)
    headers = {"authorization": f"Bearer {TOKEN}", "content-type": "application/json"}
    connection.request(method, path, None if body is None else json.dumps(body), headers)
    reply = connection.getresponse()
    text = reply.read()
    connection.close()
    return reply.status, text


def send(method, path, body=None):
    status, text = call(method, path, body)
    assert status < 300, (method, path, status, text)
    return json.loads(text) if text else None


def timed(method, path, body=None):
    start = time.monotonic()
    reply = send(method, path, body)
    print(f"{time.monotonic() - start:6.2f} s  {method} {path}")
    return reply


def wait_until_up():
    for _ in range(600):
        try:
            return send("GET", "/rules")
        except ConnectionError:
            time.sleep(0.1)
    raise TimeoutError("the server didn't start")


def day(year, days=0):
    return str(datetime.date(year, 1, 1) + datetime.timedelta(days))


def register(code, cask_type=None):
    material = "wood" if cask_type else "steel"
    send("POST", "/vessels", {"code": code, "material": material, "cask_type": cask_type})


def fill(date, into, litres):
    return send("POST", "/fillings", {"date": date, "into": into, "litres": litres})["id"]


def transfer(date, source, into, litres):
    return {"date": date, "from": source, "into": into, "litres": litres}


def vat_and_finish():
    """Vats as many casks as a mixture may have, and finishes the vatting in as many again."""
    casks = [f"B{n:063}" for n in range(MAX_SOURCES)]
    butts = [f"S{n:063}" for n in range(MAX_SOURCES)]
    register("VAT")
    for n, cask in enumerate(casks):
        register(cask, "bourbon")
        youngest = fill(day(2000, n), cask, 120)

    sources = [{"vessel": cask, "litres": 100, "empties": True} for cask in casks]
    timed("POST", "/mixtures", {"date": day(2020), "into": "VAT", "sources": sources})
    for n, butt in enumerate(butts):
        register(butt, "sherry")
        send("POST", "/transfers", transfer(day(2020, n), "VAT", butt, 100))

    sources = [{"vessel": butt, "litres": 90} for butt in butts]
    recipe = {"name": "Largest", "bottling_on": day(2100), "age": 100, "final_cask": "sherry"}
    id = timed("POST", "/recipes", {**recipe, "sources": sources})["id"]
    assert len(timed("GET", f"/recipes/{id}")["sources"]) == MAX_SOURCES

    # The last cask was filled on 2005-06-22, and some of it waited 1,999 days in the vat.
    assessment = timed("GET", f"/recipes/{id}/assessment")
    assert assessment["supportable"] == {"age": 89, "final_cask": "sherry"}, assessment
    assert assessment["earliest_date"] == str(datetime.date(2105, 6, 22) + datetime.timedelta(1999)), assessment
    assert assessment["held_back_by"][0]["component"]["filling"] == youngest, assessment
    assert timed("GET", f"/vessels/{butts[0]}/contents")["component_count"] == MAX_SOURCES

    # A page with several of the largest mixtures.
    sources = [{"vessel": butt, "litres": 0.001} for butt in butts]
    for _ in range(10):
        last = send("POST", "/mixtures", {"date": day(2026), "into": "VAT", "sources": sources})["id"]
    assert len(timed("GET", "/movements")["items"][0]["sources"]) == MAX_SOURCES
    timed("POST", f"/movements/{last}/void")


def solera():
    """Tops up a vat that's never emptied, and takes some of it out and back, each week for ten years."""
    weeks = 520
    register("SOLERA", "sherry")
    register("SIDE")
    for week in range(weeks):
        fill(day(2000, week * 7), "SOLERA", 10)
        send("POST", "/transfers", transfer(day(2000, week * 7 + 1), "SOLERA", "SIDE", 5))
        send("POST", "/transfers", transfer(day(2000, week * 7 + 2), "SIDE", "SOLERA", 5))

    contents = timed("GET", f"/vessels/SOLERA/contents?on={day(2100)}")
    assert contents["component_count"] == weeks
    oldest = contents["components"][0]
    assert oldest["days_in_wood"] == 36525 - weeks and len(oldest["periods"]) == 2 * weeks + 1


def spirit_vat():
    """Fills a cask each day from a vat of new spirit that's never emptied, and blends them all."""
    casks = [f"N{n}" for n in range(MAX_SOURCES)]
    register("SPIRIT")
    for n, cask in enumerate(casks):
        register(cask, "bourbon")
        fill(day(2000, n), "SPIRIT", 130)
        send("POST", "/transfers", transfer(day(2000, n), "SPIRIT", cask, 120))

    sources = [{"vessel": cask, "litres": 1} for cask in casks]
    recipe = {"name": "Every day", "bottling_on": day(2100), "age": 100, "sources": sources}
    id = send("POST", "/recipes", recipe)["id"]
    assert timed("GET", f"/recipes/{id}/assessment")["earliest_date"] == "2105-06-22"


def draw_at_once():
    register("SHARED", "sherry")
    fill(day(2000), "SHARED", 100)
    tanks = [f"T{n}" for n in range(16)]
    for tank in tanks:
        register(tank)

    def draw(tank):
        return call("POST", "/transfers", transfer(day(2020), "SHARED", tank, 10))[0]

    with ThreadPoolExecutor(len(tanks)) as pool:
        statuses = sorted(pool.map(draw, tanks))
    assert statuses == [201] * 10 + [409] * 6, statuses
    assert send("GET", "/vessels/SHARED")["litres"] == 0


environment = {**os.environ, "ADMIN_TOKEN": TOKEN}
server = subprocess.Popen([os.environ["PROGRAM"]], env=environment, stderr=open("server.log", "w"))
try:
    wait_until_up()
    send("PUT", "/rules/cask-types/bourbon", {"finish_days": 90})
    send("PUT", "/rules/cask-types/sherry", {"finish_days": 180})
    draw_at_once()
    vat_and_finish()
    solera()
    spirit_vat()
finally:
    server.terminate()
    server.wait()
