#!/usr/bin/env python3
"""Whatever a crash took, and whatever is pressed before it's back, the newest saves come back.

A crash sets localStorage back to an earlier moment, and Stet mends that from a copy in IndexedDB.
Here both are staged, so that the copy stays out of reach until everything has been pressed.
"""
import json
import time

from chromium import open_site
from crashing import wait_for_disk

NAMES_IN_USE = """(async () => {
    const names = []
    const answer = request => new Promise(done => request.onsuccess = () => done(request.result))
    for (const {name} of await indexedDB.databases()) {
        const database = await answer(indexedDB.open(name))
        for (const store of database.objectStoreNames) {
            if (await answer(database.transaction(store).objectStore(store).count())) names.push(name)
        }
        database.close()
    }
    return names
})()"""

# Nobody can read a store while a write to it is unfinished.
HOLD = """window.isHeld = true
for (const name of NAMES) {
    indexedDB.open(name).onsuccess = ({target: {result: database}}) => {
        const stores = [...database.objectStoreNames]
        const store = database.transaction(stores, 'readwrite').objectStore(stores[0])
        const linger = () => isHeld ? store.count().onsuccess = linger : database.close()
        linger()
    }
}"""


def snapshot(browser):
    return browser.run("({...localStorage})")


def saves(stored):
    return {key: text for key, text in stored.items() if key.endswith(("/game", "/rows"))}


def play(browser):
    """Returns what localStorage held at each kind of moment on the way."""
    moments = {"nothing saved": {}}
    browser.visit("/")
    for moment, labels in [
        ("balls coming out", ["See 5 more for 5 points"]),
        ("a reveal", ["Fair"]),
        ("a row begun", ["Be the urn", "Gold", "Blue"]),
    ]:
        for label in labels:
            browser.click(label)
        moments[moment] = snapshot(browser)

    for label in ["Blue", "Blue", "Play", "Next urn"]:
        browser.click(label)
    browser.find_button("Fair")
    moments["an urn waiting"] = snapshot(browser)
    damage = dict.fromkeys(saves(moments["a reveal"]), "nonsense")
    moments["an unreadable game"] = {**moments["a reveal"], **damage}
    moments["unreadable rows"] = {
        key: "nonsense" if key.endswith("/rows") else text
        for key, text in moments["a row begun"].items()
    }

    for label in ["Fair", "Pour the rest", "Be the urn", "Gold"]:
        browser.click(label)
    wait_for_disk()
    return moments


def press_everything(browser):
    browser.click_at(5, 500)
    time.sleep(0.4)  # That's long enough for a ball to come out by itself.
    for screen in ["Play", "Review", "Mirror", "Be the urn"]:
        browser.click(screen)
        for key in [*"mfrnscgb", "Backspace", "g"]:
            browser.press(key)
        for selector in ["main button", "dialog[open] button:not(:first-child)"]:
            browser.run(f"document.querySelectorAll({selector!r}).forEach(one => one.click())")
            time.sleep(0.1)


def survives(browser, stored, newest, hold):
    browser.visit("/icon.svg")
    browser.run(f"localStorage.clear(); Object.assign(localStorage, {json.dumps(stored)}); null")
    script = browser.send("Page.addScriptToEvaluateOnNewDocument", source=hold)

    # Someone who's kept waiting may also click, and reload.
    browser.visit("/")
    browser.click_at(5, 500)
    browser.visit("/")
    browser.send("Page.removeScriptToEvaluateOnNewDocument", **script)

    press_everything(browser)
    assert saves(snapshot(browser)) != newest, "the copy wasn't held back"
    browser.run("isHeld = false")
    browser.click("Play")
    browser.wait_for("document.querySelector('main h2')")
    time.sleep(1)
    return saves(snapshot(browser)) == newest


with open_site() as browser:
    browser.send("Page.enable")
    moments = play(browser)
    newest = saves(snapshot(browser))
    assert len(newest) == 2, newest
    hold = HOLD.replace("NAMES", json.dumps(browser.run(NAMES_IN_USE)))
    for moment, stored in moments.items():
        assert survives(browser, stored, newest, hold), f"saves were lost, after a crash to {moment}"
        browser.wait_for("document.querySelector('.urn-number').textContent == 'Urn 2'")
