#!/usr/bin/env python3
"""After every kind of press, a browser that's killed comes back to the rows that it showed."""
import time

from chromium import open_site

ROWS = """document.querySelector('.board svg').ariaLabel + ', '
    + document.querySelector('main').textContent"""

# Each has the presses, and then some words that the screen has to show.
STEPS = [
    (["Gold", "Blue", "Blue", "Take back"], "98 balls to go"),
    (["Gold", "Blue"] * 49, "Finished, with 3 giveaways"),
    (["Make another", "Blue"], "99 balls to go"),
    (["Review", "Start over", "Erase"], "100 balls to go"),
]


def settled_rows(browser):
    # A save takes a moment to reach the disk, and another to come back from it.
    time.sleep(2)
    browser.click("Be the urn")
    browser.wait_for("document.querySelector('.board svg')")
    return browser.run(ROWS)


with open_site() as browser:
    browser.visit("/")
    browser.click("Be the urn")
    for labels, words in STEPS:
        for label in labels:
            browser.click(label)
        before = settled_rows(browser)
        assert words in before, (words, before)

        browser.kill()
        browser.start()
        browser.visit("/")
        after = settled_rows(browser)
        assert after == before, f"{words} was lost\nbefore: {before}\nafter: {after}"
