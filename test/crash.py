#!/usr/bin/env python3
"""After every kind of move, a browser that's killed comes back to the game that it showed."""
from chromium import open_site
from crashing import expect_to_outlast_crash, wait_for_draws

TABLE = """document.querySelector('.purse').textContent + ', '
    + document.querySelector('.play').textContent"""

MOVES = [
    [],  # The first urn comes by itself.
    ["See 5 more for 5 points"],
    ["Fair"],
    ["Pour the rest"],
    ["Next urn"],
    ["Review", "Start over", "Erase"],
]


def read_table(browser):
    wait_for_draws(browser)
    return browser.run(TABLE)


with open_site() as browser:
    browser.visit("/")
    for labels in MOVES:
        expect_to_outlast_crash(browser, labels, read_table)
