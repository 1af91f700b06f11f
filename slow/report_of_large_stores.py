#!/usr/bin/env python3
"""The report on fifty stores of thirty lanes, asked for at once. It takes about a minute.

    stet build && SITE=site/tmp/site slow/report_of_large_stores.py
"""
import csv
import pathlib
import sys

sys.path.insert(0, str(pathlib.Path(__file__).parent.parent / "test"))
from support.chromium import Tab, open_browser, until
from support.registers import large_store, register

with open_browser() as browser:
    browser.save(register([large_store(number) for number in range(1, 51)]))
    tab = Tab(browser, "/")
    until(lambda: tab.shows("h1", "50 of 50 stores"))
    tab.click("[aria-label=More]")
    tab.click("[role=menuitem]")
    until(lambda: tab.shows(".toast", "The report is being prepared"), 3)

    report = pathlib.Path(browser.downloads, "backup-power-report.csv")
    print(f"the report: {until(report.exists, 600):.1f} s")
    rows = csv.DictReader(report.read_text("utf-8-sig").splitlines())
    moves = {row["Store"]: row["Best single move"] for row in rows}
    assert len(moves) == 50 and all(move.startswith("Move ") for move in moves.values())

    for position in 1, 25:
        name = tab.texts(".row-link")[position - 1]
        tab.click(f"tbody tr:nth-child({position}) .row-link")
        print(f"opening {name}: {until(lambda: tab.texts('.move h3')):.1f} s")
        assert moves[name].split(",")[0] == tab.texts(".move h3")[0]

        tab.click("nav a[href='/']")
        seconds = until(lambda: tab.shows("tbody", moves[name]))
        print(f"coming back: {seconds:.1f} s")
        assert seconds < 3 and not tab.shows("tbody", "Working it out…")
