# Is This Urn Streaky?

A game about how streaky real randomness looks. Gold and blue balls hop out of an urn that has one
of three habits, each equally likely. A **streaky** urn repeats its last color 3 times in 4, a
**choppy** one switches 3 times in 4, and a **fair** one has no memory.

- **Play.** Ten balls are free, and each 5 more cost 5 points, up to 40 balls. You start with 30
  points, and naming the habit wins 100. The reveal charts each habit's odds after every ball, and
  you can drag along it. The keys are S, F and C to guess, M for more and N for the next urn.
- **Review** lists your urns, and tells good judgment from good luck.
- **Mirror** opens after ten urns. It makes 100 balls that match your idea of fair, sets them beside
  100 coin tosses, and asks which is which.

The game is saved in your browser. It's written in Stet, whose pages are experimental, and has been
tried only in Chromium.

    stet run --watch                  # serves the page, and needs Node 22.15 or later
    stet prove --thorough
    stet test --thorough --scripts    # some tests need Chromium

## The rules that it keeps

The rules and their claims are in site/src/rules. A proof covers the calls that return, and none
covers what a view draws.

**Run lengths and repeat counts match the balls that were shown.** No count is stored.

- Proved, for any row: its runs cover it exactly, each is one color, and none could be longer. The
  counts of repeats and switches, and the longest run, are right.
- Only tested: that the page counts the same balls that it draws. Tests read the balls back from the
  picture, as each one comes out, and count them again.

**A sensible guess that was unlucky is told apart from a guess against the evidence.**

- Proved: a guess is judged sensible exactly when the balls that were seen make it at least three
  quarters as likely as every other habit. The true habit never affects that, and the best guess is
  never blamed. The chances that are weighed are those of the rule that picks each next ball, given
  an even die.
- Only tested: the percentages, the chart, the wording and the review's totals.

**An urn's habit is fixed before its first draw.**

- Proved: an urn has its habit before any ball is shown. No draw, purchase or guess changes it, the
  opened urn has that habit and just the balls that were seen, and no move rewrites an earlier round.
- Only tested: that a reload or a second tab keeps the same urn, that the screen doesn't give the
  habit away, and that habits and balls come up as often as stated. The habit is in the browser's
  storage, so someone who opens the developer tools can peek.

It's also proved that the points add up and never go below zero, and that the mirror's row has
exactly as many repeats as it's asked for. Working out that number from your guesses is only tested,
and so is the fairness of the row beside it.

## Choices that the brief left open

- **Sensible** allows for toss-ups: taking a 45% chance over a 54% one isn't against the evidence.
- **Your idea of fair** is the repeat rate across the urns that you called fair. If there are none,
  it's halfway between your choppy and streaky guesses, with 0% or 100% for one that you never made.
  After only ten urns it's a rough estimate. The fair row is never picked for effect.
- **There's no last urn.** Start over, in the review, erases the game. A saved game that can't be
  read, or whose points don't add up, is replaced by a new one.

## Parts

The page uses Stet's look, tabs, dialogs, toasts, tooltips, shortcuts, icons and data table. It leaves
out the shortcuts' palette and help sheet, since its five keys fit on one line. This copy of Stet
has no part for charts, so those are SVG written by hand.
