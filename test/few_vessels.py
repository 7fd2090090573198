#!/usr/bin/env python3
"""Has the built server trace long histories in a warehouse with very few vessels."""
from bulk import History, afresh, expect_label, gather_statistics
from distillery import day

TRANSFERS = 20_000


def two_vessels():
    history = History()
    history.register("CASK", "sherry")
    history.register("T")
    history.fill(day(2000), "CASK", 1_000_000)
    for _ in range(TRANSFERS):
        history.transfer(day(2020), "CASK", "T", 10)
        history.withdraw(day(2020), "T", 9)
    history.save()

    expect_label("T", 20, "sherry")
    gather_statistics()
    expect_label("T", 20, "sherry")


afresh(two_vessels)
