#!/usr/bin/env python3
"""A browser that's killed comes back to the game that it showed."""
from chromium import open_site

TABLE = """document.querySelector('.purse')?.textContent + ', '
    + document.querySelector('.play')?.textContent"""

with open_site() as browser:
    browser.visit("/")
    for _ in range(5):
        browser.click("Fair")
        browser.click("Next urn")
    browser.find_button("Fair")
    before = browser.run(TABLE)

    browser.kill()
    browser.start()
    browser.visit("/")
    browser.find_button("Fair")
    after = browser.run(TABLE)
    assert after == before, f"\nbefore: {before}\nafter: {after}"
