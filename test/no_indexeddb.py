#!/usr/bin/env python3
"""The page opens once IndexedDB has answered, even with a refusal, and never before."""
import time

from chromium import open_site

NEVER_ANSWERS = "IDBFactory.prototype.open = () => new EventTarget()"

# A browser can refuse at once, or by an event. It's an error to ask for an older version.
REFUSALS = [
    "IDBFactory.prototype.open = () => { throw new DOMException('Refused', 'SecurityError') }",
    """const open = indexedDB.open.bind(indexedDB)
    open('refused', 2)
    IDBFactory.prototype.open = () => open('refused', 1)""",
]


def visit_with(browser, script):
    browser.send("Page.enable")
    browser.send("Page.addScriptToEvaluateOnNewDocument", source=f"{{ {script} }}")
    browser.visit("/")


def text(browser, selector):
    browser.wait_for(f"document.querySelector({selector!r})")
    return browser.run(f"document.querySelector({selector!r}).textContent")


def expect_waiting(browser):
    time.sleep(3)  # That's long enough for an urn's free balls to come out.
    assert text(browser, "main") == "Opening your game…"
    assert text(browser, ".purse") == ""
    assert browser.run("({...localStorage})") == {}


with open_site() as browser:
    visit_with(browser, NEVER_ANSWERS)
    expect_waiting(browser)
    browser.click("Review")
    browser.press("f")
    expect_waiting(browser)

for refusal in REFUSALS:
    with open_site() as browser:
        visit_with(browser, refusal)
        assert (text(browser, ".urn-number"), text(browser, ".purse")) == ("Urn 1", "30 points")
        browser.click("Fair")
        assert text(browser, ".payout").startswith("You said fair:")
        before = text(browser, ".play"), text(browser, ".purse")

        browser.visit("/")
        after = text(browser, ".play"), text(browser, ".purse")
        assert after == before, f"a reload lost the guess\nbefore: {before}\nafter: {after}"
