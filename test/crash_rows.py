#!/usr/bin/env python3
"""After every kind of press, a browser that's killed comes back to the rows that it showed."""
from chromium import open_site
from crashing import expect_to_outlast_crash

ROWS = """document.querySelector('.board svg').ariaLabel + ', '
    + document.querySelector('main').textContent"""

# Each has the presses, and then some words that the screen has to show.
STEPS = [
    (["Gold", "Blue", "Blue", "Take back"], "98 balls to go"),
    (["Gold", "Blue"] * 49, "Finished, with 3 giveaways"),
    (["Make another", "Blue"], "99 balls to go"),
    (["Review", "Start over", "Erase"], "100 balls to go"),
]


def read_rows(browser):
    browser.click("Be the urn")
    browser.wait_for("document.querySelector('.board svg')")
    return browser.run(ROWS)


with open_site() as browser:
    browser.visit("/")
    browser.click("Be the urn")
    for labels, words in STEPS:
        shown = expect_to_outlast_crash(browser, labels, read_rows)
        assert words in shown, (words, shown)
