#!/usr/bin/env python3
"""A slow browser that was killed comes back to its game and rows, even after a press at once."""
from chromium import open_site
from crashing import crash, wait_for_disk, wait_for_draws


def read_game(browser):
    browser.click("Play")
    wait_for_draws(browser)
    game = browser.run("""({
        urn: document.querySelector('.urn-number').textContent,
        balls: document.querySelector('.stage svg').ariaLabel,
        points: document.querySelector('.purse').textContent,
        payout: document.querySelector('.payout')?.textContent ?? null,
    })""")
    browser.click("Review")
    browser.wait_for("document.querySelector('.summary')")
    game["opened"] = browser.run(
        "[...document.querySelectorAll('tbody tr')].map(row => row.querySelectorAll('.ball').length)"
    )
    browser.click("Be the urn")
    browser.wait_for("document.querySelector('.remaining')")
    game["rows"] = browser.run("document.querySelectorAll('.row-list tbody tr').length")
    game["draft"] = browser.run("document.querySelector('.board svg').ariaLabel")
    return game


def guessed_fair(game, has_won):
    points = int(game["points"].split()[0]) + 100 * has_won
    payout = "You said fair: " + ("+100 points" if has_won else "0 points")
    return {**game, "points": f"{points} points", "payout": payout, "opened": [10] + game["opened"]}


with open_site() as browser:
    browser.visit("/")
    for label in ["Fair", "Pour the rest", "Next urn"] * 4 + ["Be the urn"]:
        browser.click(label)
    for label in ["Gold", "Blue"] * 50 + ["Make another"] + ["Blue", "Gold", "Gold"] * 4:
        browser.click(label)
    before = read_game(browser)
    assert (before["urn"], before["opened"], before["rows"]) == ("Urn 5", [40] * 4, 1), before
    assert before["draft"] == ", ".join(["blue", "gold", "gold"] * 4), before
    wait_for_disk()

    killed = browser.profile
    for key, allowed in [
        (None, [before]),
        ("n", [before]),
        ("f", [before, guessed_fair(before, True), guessed_fair(before, False)]),
    ]:
        crash(browser, slowdown=4, copy_of=killed)
        browser.press(key) if key else browser.click_at(5, 500)
        wait_for_disk()
        after = read_game(browser)
        assert after in allowed, f"{key or 'a click'} lost something\nbefore: {before}\nafter: {after}"

        if key is None:
            crash(browser)
            assert read_game(browser) == before, "it was lost at the next restart"
