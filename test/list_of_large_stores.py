#!/usr/bin/env python3
"""Fifty stores of thirty lanes all miss the target. The list can be used before their moves are found."""
import time

from support.chromium import Tab, open_browser, until
from support.registers import large_store, register


def timed(what, limit, condition):
    seconds = until(condition)
    print(f"{what}: {seconds:.1f} s")
    assert seconds < limit, f"{what} took {seconds:.1f} s"


with open_browser() as browser:
    browser.save(register([large_store(number) for number in range(1, 51)]))
    tab = Tab(browser, "/")
    timed("the list", 3, lambda: tab.shows("h1", "50 of 50 stores would stop selling in under 30 min"))

    for name, minutes in ("Store 50", 20), ("Store 1", 21):
        tab.type("input[type=search]", name)
        timed("a search", 1, lambda: tab.shows("tbody", name) and not tab.shows("tbody", "Store 49"))
        row = tab.texts("tbody .row-link").index(name)
        assert (tab.texts(".runtime b")[row], tab.texts(".lanes")[row]) == (f"{minutes} min", "0 of 30")

    tab.type("input[type=search]", "")
    until(lambda: tab.shows("tbody", "Working it out…"))
    tab.type(".target input", "10")
    timed("a new target", 3, lambda: tab.shows("h1", "Every store can keep selling for 10 min"))

    # The searches that had begun would be over by then.
    for _ in range(10):
        assert set(tab.texts("tbody td:last-child .wraps")) == {"None needed"}
        time.sleep(1)
