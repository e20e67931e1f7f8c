# Reviews

## 2027-01-08, at d38fb89

**No bug found.** The built page was driven in Chromium by keys, mouse and emulated touch.

### What was tried

- **Answers, against a separate model with exact fractions.** 120 urns were guessed at 10 to 40 balls
  and then poured, including urns of one color and urns that never repeat. Their balls, run lengths,
  tallies, odds, notes on runs, verdicts and points all agreed. So did ten rows with balls taken
  back, in their rings, giveaways and mirror, with totals at both ends of a coin's range.
- **Doing it twice.** A second R, a press after the hundredth ball, and double clicks and taps on a
  guess, on Pour the rest and on Make another. Also R with the slider focused or with Ctrl, Alt or
  Meta, and a click or tap on each of the chart's 40 balls.
- **Two tabs.** 25 urns with both live, a frozen tab, and a tab that had missed the other's saves.
- **Saves.** A killed browser, restarted on a slow or busy processor and with two tabs. Full storage,
  five kinds of damaged game, damaged rows, and a save made by the page from before pouring.
- **Size.** With 5,000 poured urns, the page opens in half a second, and each screen in less.

### For the owner to decide

1. **Should a tab that has fallen behind ignore Next urn too?** Two tabs show urn 1's reveal. One
   misses the other's saves, while the other goes on and guesses urn 2. N in the first tab then brings
   urn 3, so urn 2 can never be poured, though that tab never showed it. A guess, purchase or pour
   there would only catch up. This took blocking the tab's events, since a tab that was really frozen
   caught up as it woke.
2. **Does it matter that a rollback erases every pour?** Pour an urn, put back the page from before
   pouring (b81da0a), reload, and choose Next urn. Back on today's page, that urn has ten balls, and
   nothing says so. Points and guesses are kept. README.md said that an old tab left open does this
   too, but it didn't. Once today's page had opened, the old tab saved nothing, said that it couldn't,
   and played on alone.
3. **Should unreadable rows cost a good game?** The only way to make rows again is Start over, which
   also erases the points and the urns. Its dialog says so.
4. **Is half a second enough to guard the reveal's buttons?** At 844 × 390, scroll down 156 px and tap
   the right half of Streaky. The page scrolls back up, and puts Pour the rest or Next urn under the
   finger. On an upright phone they overlap the top 3 px of the guesses. Stet drops the second half of
   a double tap, so the ticket's rule held, but a tap about half a second later poured the urn or
   skipped its reveal.

### What's called proved

In a copy, these slips were made together, and `stet prove` still proved all 115 claims: every guess
is recorded as Fair, a purchase buys nothing, counting a finished row's right bets panics, and the
die has only two faces. README.md already called the last one only tested, and now says so of the
others too.
