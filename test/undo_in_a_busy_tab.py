#!/usr/bin/env python3
"""A tab that's busy with a large store is given a press on Undo or Redo before it hears of another
tab's change, and until then its own storage still has the older register."""
import time

from support.chromium import Tab, open_browser, until
from support.registers import large_store, register, small_store


def press_around_a_change(browser, button):
    browser.save(register([large_store(1), small_store()]))
    first, second = Tab(browser, "/stores/1"), Tab(browser, "/stores/2?section=services")
    record, undo, redo = (first.middle_of(it) for it in (".move button", "[aria-label=Undo]", "[aria-label=Redo]"))
    until(lambda: second.shows("h2", "Checkout"))

    # Each change keeps the first tab busy for seconds.
    first.click_at(record)
    if button == "undo":
        time.sleep(0.5)
        first.click_at(undo)
        time.sleep(0.5)
        second.type("[aria-label='New service']", "Phones")
    else:
        until(lambda: first.texts("[aria-label=Undo]:enabled"))
        moved = second.run("localStorage.register")
        first.click_at(undo)
        until(lambda: second.run("localStorage.register") != moved)
        second.type("[aria-label='New service']", "Phones")
        first.click_at(redo)

    refusal = f"Another tab has changed the register, so there's nothing to {button}."
    until(lambda: first.shows(".toast", refusal) or not second.shows("h2", "Phones"))
    time.sleep(1)
    assert second.shows("h2", "Phones"), f"{button} erased the other tab's change"
    for tab in first, second:
        tab.visit("/stores/2?section=services")
        until(lambda: tab.shows("h2", "Phones"))


for button in "undo", "redo":
    with open_browser() as browser:
        press_around_a_change(browser, button)
