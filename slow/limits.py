#!/usr/bin/env python3
"""Has the built server trace whisky at README.md's limits, moved in each way. It takes about seven minutes.

    DATA=$(mktemp -d) PORT=8081 PROGRAM=$PWD/tmp/main kit/bin/with-database slow/limits.py

To run only some of the histories, name them."""
import pathlib
import sys
from functools import partial

sys.path.append(str(pathlib.Path(__file__).resolve().parent.parent / "test"))

from bulk import History, afresh, expect_label, gather_statistics
from distillery import MAX_SOURCES, day, send

ENTRIES = 600_000
PERIODS = 4_000_000  # twice README.md's, since a period's names could be longer
MOVED_ON = day(2020)

# Each of these leaves whisky in T that's 11 years old. All but the last keep it to bourbon casks.


def fill_casks(history, count):
    casks = [f"B{n:063}" for n in range(count)]
    for n, cask in enumerate(casks):
        history.register(cask, "bourbon")
        history.fill(f"{2000 + n % 9}-06-01", cask, 100)
    return casks


def transfers(history):
    for cask in fill_casks(history, ENTRIES // 3):
        history.transfer(MOVED_ON, cask, "T", 100)


def mixtures(history):
    casks = fill_casks(history, ENTRIES // 2 - ENTRIES // MAX_SOURCES)
    for at in range(0, len(casks), MAX_SOURCES):
        sources = casks[at:at + MAX_SOURCES]
        history.record("mixture", MOVED_ON, [(cask, -100) for cask in sources] + [("T", 100 * len(sources))])


def fillings(history):
    history.register("TUN", "bourbon")
    for _ in range(ENTRIES - 2):
        history.fill(day(2009), "TUN", 1)
    history.transfer(MOVED_ON, "TUN", "T", 1)


def back_and_forth(history, fillings=1, trips=ENTRIES // 4 - 1):
    history.register("C" * 64, "bourbon")
    for _ in range(fillings):
        history.fill(day(2009), "C" * 64, 1)
    for _ in range(trips):
        history.transfer(MOVED_ON, "C" * 64, "T", fillings)
        history.transfer(MOVED_ON, "T", "C" * 64, fillings)
    history.transfer(MOVED_ON, "C" * 64, "T", fillings)


def longest_page(history):
    back_and_forth(history, fillings=100, trips=PERIODS // 200 - 1)


def spirit_vat(history):
    history.register("SPIRIT")
    casks = [f"B{n:063}" for n in range(ENTRIES // 5)]
    for n, cask in enumerate(casks):
        history.register(cask, "bourbon")
        history.fill(day(2009, (n - len(casks)) // 100), "SPIRIT", 101)
        history.transfer(day(2009, (n - len(casks)) // 100), "SPIRIT", cask, 100)
    for cask in casks:
        history.transfer(MOVED_ON, cask, "T", 100)


def leftovers(history):
    history.register("SPIRIT")
    history.register("FILLER")
    history.fill(day(1900), "SPIRIT", 10_000_000)
    days = range(-39_000, 1)
    for n in days:
        history.register(f"B{-n}", "bourbon")
        history.transfer(day(2009, n), "SPIRIT", "FILLER", 110)
        history.transfer(day(2009, n), "FILLER", f"B{-n}", 100)
        history.transfer(day(2009, n), "FILLER", "SPIRIT", 10)
    for n in days:
        history.transfer(MOVED_ON, f"B{-n}", "T", 100)


def wandering_batch(history):
    tanks = ["EAST", "WEST"]
    for tank in tanks:
        history.register(tank)
    history.fill(day(2000), "EAST", 1_000_000)
    days = range(-1999, 1)
    for n in days:
        history.register(f"B{-n}", "bourbon")
        history.transfer(day(2009, n), *tanks, history.stock[tanks[0]][1])
        tanks.reverse()
        history.transfer(day(2009, n), tanks[0], f"B{-n}", 100)
    for n in days:
        history.transfer(MOVED_ON, f"B{-n}", "T", 100)


def several_finishes(history):
    history.register("TUN", "bourbon")
    for _ in range(ENTRIES - 12):
        history.fill(day(2009), "TUN", 1)
    send("PUT", "/rules/cask-types/port", {"finish_days": 180})
    for cask_type in ["bourbon", "sherry", "port"]:
        history.register(cask_type, cask_type)
        history.transfer(day(2019), "TUN", cask_type, 1)
        history.transfer(MOVED_ON, cask_type, "T", 1)


def trace(move):
    print(move.__name__)
    history = History()
    history.register("T")
    move(history)
    assert len(history.entries) <= ENTRIES
    history.save()

    final_cask = None if move is several_finishes else "bourbon"
    expect_label("T", 11, final_cask)
    gather_statistics()
    expect_label("T", 11, final_cask)


for move in [
    transfers, mixtures, fillings, back_and_forth, longest_page, spirit_vat, leftovers, wandering_batch,
    several_finishes,
]:
    if move.__name__ in sys.argv or len(sys.argv) == 1:
        afresh(partial(trace, move))
