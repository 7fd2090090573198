#!/usr/bin/env python3
"""Has the built server trace a vat of as many casks as README.md allows, each tipped in by itself."""
from bulk import History, afresh, expect_label

CASKS = 200_000


def cask_by_cask():
    history = History()
    history.register("T")
    for n in range(CASKS):
        history.register(f"B{n}", "bourbon")
        history.fill(f"{2000 + n % 9}-06-01", f"B{n}", 100)
    for n in range(CASKS):
        history.transfer("2020-01-01", f"B{n}", "T", 100)
    history.save()
    expect_label("T", 11, "bourbon")


afresh(cask_by_cask)
