#!/usr/bin/env python3
"""What a page test can't read: the colors that the style sheets give, and all of the markup."""
import json
import re

from chromium import open_site


def row(letters):
    return ["gold" if letter == "G" else "blue" for letter in letters]


# These balls say streaky, so there's a round for each of the four verdicts.
ROUNDS = [
    {"habit": habit, "guess": guess, "balls": row("GGGGGBBBBB")}
    for habit, guess in [
        ("streaky", "streaky"), ("fair", "streaky"), ("fair", "fair"), ("choppy", "fair")
    ]
]


def open_game(browser, rounds, urn=None):
    """No move is made here, so the page goes on reading this key, where old versions saved."""
    points = 30 + sum(100 for one in rounds if one["habit"] == one["guess"])
    game = json.dumps({"rounds": rounds, "points": points, "urn": urn})
    browser.visit("/icon.svg")
    browser.run(f"localStorage.setItem('game', {game!r})")
    browser.visit("/")
    browser.wait_for(f"document.querySelector('.purse')?.textContent == '{points} points'")


def styles(browser, selector, name):
    browser.wait_for(f"document.querySelector({selector!r})")
    matches = f"[...document.querySelectorAll({selector!r})]"
    return set(browser.run(f"{matches}.map(one => getComputedStyle(one)[{name!r}])"))


def expect_hue(browser, selector, name, hue):
    for color in styles(browser, selector, name):
        if gradient := re.match(r'url\("(#.*)"\)', color):
            expect_hue(browser, f"{gradient[1]} stop", "stop-color", hue)
            continue
        red, _, blue = map(float, re.findall(r"[\d.]+", color)[:3])
        assert {"warm": red > 1.3 * blue, "blue": blue > 1.7 * red}[hue], (selector, color, hue)


def expect_verdict(browser, selector, line, hue):
    assert styles(browser, selector, "border-top-style") == {line}, selector
    expect_hue(browser, selector, "border-top-color", hue)


def check_balls(browser):
    open_game(browser, ROUNDS)
    for color, hue in [("gold", "warm"), ("blue", "blue")]:
        expect_hue(browser, f".ball.{color}", "fill", hue)
        expect_hue(browser, f".repeat.{color}", "stroke", hue)


def check_verdicts(browser):
    for rounds, line, hue in [(ROUNDS[:2], "solid", "blue"), (ROUNDS[2:], "dashed", "warm")]:
        open_game(browser, rounds)
        expect_verdict(browser, ".verdict", line, hue)
        expect_hue(browser, ".opened", "fill", hue)
        browser.click("Review")
        expect_verdict(browser, "tbody .verdict", line, hue)
    expect_verdict(browser, ".verdicts .sensible", "solid", "blue")
    expect_verdict(browser, ".verdicts > :not(.sensible)", "dashed", "warm")


def check_habits(browser):
    open_game(browser, ROUNDS * 3)
    assert len(styles(browser, ".key", "color")) == 3
    keys = {name: styles(browser, f".key.{name}", "color") for name in ["streaky", "fair", "choppy"]}
    for labels, selector, name in [
        ([], "polyline", "stroke"),
        (["Review"], "tbody .habit", "color"),
        (["Mirror", "A is the fair one"], ".guess-map circle", "fill"),
        ([], ".guess-map b", "color"),
    ]:
        for label in labels:
            browser.click(label)
        for habit, color in keys.items():
            assert styles(browser, f"{selector}.{habit}", name) == color, (selector, habit)


def check_seal(browser):
    for screen, part in [
        ("Play", ".choice"), ("Review", "tbody .ball"), ("Mirror", ".panel .mantel"), ("Be the urn", ".pad")
    ]:
        documents = set()
        for habit, inside in [("streaky", "BB"), ("fair", "GG"), ("choppy", "GB")]:
            balls = row("GGBGBBBGBG" + inside * 15)
            open_game(browser, ROUNDS, {"habit": habit, "balls": balls, "drawn": 10, "allowed": 10})
            browser.click(screen)
            browser.wait_for(f"document.querySelector({part!r})")

            # The data table makes up new ids whenever it's drawn.
            markup = browser.run("document.documentElement.outerHTML")
            documents.add(re.sub(r"\w{8}(-\w{4}){3}-\w{12}", "", markup))
        assert len(documents) == 1, f"{screen} depends on what's sealed"


def check_row(browser):
    open_game(browser, ROUNDS)
    browser.click("Be the urn")
    for count, label in enumerate(["Gold", "Blue"] * 50, start=1):
        browser.click(label)
        if count in (2, 100):
            for color, hue in [("gold", "warm"), ("blue", "blue")]:
                expect_hue(browser, f".ball.{color}", "fill", hue)
                expect_hue(browser, f"button.{color}", "background-color", hue)

    # A ring has to be seen, and mustn't hide its ball.
    assert styles(browser, ".ring", "fill") == {"none"}
    assert styles(browser, ".ring", "stroke") == styles(browser, "h2", "color")
    expect_verdict(browser, ".verdict", "dashed", "warm")


def check_tabs(browser):
    """Each tab's words are at least 6 pixels from the inside of its focus ring."""
    open_game(browser, ROUNDS)
    gaps = browser.run("""[...document.querySelectorAll('[role=tab]')].map(tab => {
        tab.focus({focusVisible: true})
        const words = document.createRange()
        words.selectNodeContents(tab)
        const text = words.getBoundingClientRect(), box = tab.getBoundingClientRect()
        const offset = parseFloat(getComputedStyle(tab).outlineOffset)
        return Math.min(text.left - box.left, box.right - text.right) + offset
    })""")
    assert len(gaps) == 4 and min(gaps) >= 6, gaps


with open_site() as site:
    for check in [check_balls, check_verdicts, check_habits, check_seal, check_row, check_tabs]:
        check(site)
