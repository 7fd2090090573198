#!/usr/bin/env python3
"""Has the built server trace long histories in a warehouse with very few vessels.

Postgres chooses its plans by statistics, so each history is traced with none, with old ones and with
new ones. A good plan takes under a second, and one that scans for each movement takes half a minute."""
import time
from functools import partial

from bulk import History, afresh, expect_label, gather_statistics, propose
from distillery import MAX_SOURCES, day, send, timed

STEPS = 20_000
MOVED_ON = day(2020)


def topped_up_and_drawn(history, step):
    history.transfer(MOVED_ON, "CASK", "T", 10)
    history.withdraw(MOVED_ON, "T", 9)


def emptied_each_time(history, step):
    if step > 0:
        history.transfer(MOVED_ON, "T", "CASK", 10)
    history.transfer(MOVED_ON, "CASK", "T", 10)


def after_many_mistakes(history, step):
    if step < STEPS // 2:
        for _ in range(3):
            history.fill_and_void(MOVED_ON, "CASK", 1)
    history.transfer(MOVED_ON, "CASK", "T", 10)


def start_history():
    history = History()
    history.register("CASK", "sherry")
    history.register("T")
    history.fill(day(2000), "CASK", 1_000_000)
    return history


def in_a_few_seconds(ask):
    start = time.monotonic()
    ask()
    assert time.monotonic() - start < 10


def trace(move, has_old_statistics):
    print(move.__name__, "with old statistics" if has_old_statistics else "with none, and then new ones")
    history = start_history()
    move(history, 0)
    if has_old_statistics:
        # Each connection keeps the plan that suited these few rows.
        history.save()
        gather_statistics()
        for _ in range(100):
            send("GET", "/vessels/T/contents")

    for step in range(1, STEPS):
        move(history, step)
    history.save()

    in_a_few_seconds(lambda: expect_label("T", 20, "sherry"))
    if not has_old_statistics:
        gather_statistics()
        in_a_few_seconds(lambda: expect_label("T", 20, "sherry"))


def casks_that_the_statistics_missed():
    history = start_history()
    casks = [f"B{n}" for n in range(MAX_SOURCES)]
    for step in range(2 * STEPS):
        topped_up_and_drawn(history, step)
        if step == 1000:
            history.save()
            gather_statistics()
            for cask in casks:
                history.register(cask, "bourbon")
                history.fill(day(2000), cask, 100)
    history.save()

    def assess():
        assessment = timed("GET", f"/recipes/{propose(*casks)}/assessment")
        assert assessment["supportable"] == {"age": 100, "final_cask": "bourbon"}, assessment

    in_a_few_seconds(assess)


for move in [topped_up_and_drawn, emptied_each_time, after_many_mistakes]:
    for has_old_statistics in [False, True]:
        afresh(partial(trace, move, has_old_statistics))
afresh(casks_that_the_statistics_missed)
