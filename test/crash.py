#!/usr/bin/env python3
"""After every kind of move, a browser that's killed comes back to the game that it showed."""
import time

from chromium import open_site

TABLE = """document.querySelector('.purse').textContent + ', '
    + document.querySelector('.play').textContent"""
HAS_DRAWN = "document.querySelector('.play :is(.verdict, .choice:not([aria-disabled=true]))')"

MOVES = [
    [],  # The first urn comes by itself.
    ["See 5 more for 5 points"],
    ["Fair"],
    ["Pour the rest"],
    ["Next urn"],
    ["Review", "Start over", "Erase"],
]


def settled_table(browser):
    # A save takes a moment to reach the disk, and another to come back from it.
    time.sleep(2)
    browser.wait_for(HAS_DRAWN)
    return browser.run(TABLE)


with open_site() as browser:
    browser.visit("/")
    for labels in MOVES:
        for label in labels:
            browser.click(label)
        before = settled_table(browser)

        browser.kill()
        browser.start()
        browser.visit("/")
        after = settled_table(browser)
        assert after == before, f"{labels} was lost\nbefore: {before}\nafter: {after}"
