# Reviews

## 2027-01-08, at d38fb89

**No bug found.** The built page was driven in Chromium by keys, mouse and emulated touch.

### What was tried

- **Answers, against a separate model with exact fractions.** 120 urns were guessed at 10 to 40 balls
  and then poured, including urns of one color and urns that never repeat. Their balls, run lengths,
  tallies, odds, notes on runs, verdicts and points all agreed. So did ten rows with balls taken
  back, in their rings, giveaways and mirror, with totals at both ends of a coin's range.
- **Doing it twice.** A second R, a press after the hundredth ball, and double clicks and taps on a
  guess, on Pour the rest and on Make another. Also R with the slider focused or with Ctrl, Alt or
  Meta, and a click or tap on each of the chart's 40 balls.
- **Two tabs.** 25 urns with both live, a frozen tab, and a tab that had missed the other's saves.
- **Saves.** A killed browser, restarted on a slow or busy processor and with two tabs. Full storage,
  five kinds of damaged game, damaged rows, and a save made by the page from before pouring.
- **Size.** With 5,000 poured urns, the page opens in half a second, and each screen in less.

### For the owner to decide

1. **Should a tab that has fallen behind ignore Next urn too?** Two tabs show urn 1's reveal. One
   misses the other's saves, while the other goes on and guesses urn 2. N in the first tab then brings
   urn 3, so urn 2 can never be poured, though that tab never showed it. A guess, purchase or pour
   there would only catch up. This took blocking the tab's events, since a tab that was really frozen
   caught up as it woke.
2. **Does it matter that a rollback erases every pour?** Pour an urn, put back the page from before
   pouring (b81da0a), reload, and choose Next urn. Back on today's page, that urn has ten balls, and
   nothing says so. Points and guesses are kept. README.md said that an old tab left open does this
   too, but it didn't. Once today's page had opened, the old tab saved nothing, said that it couldn't,
   and played on alone.
3. **Should unreadable rows cost a good game?** The only way to make rows again is Start over, which
   also erases the points and the urns. Its dialog says so.
4. **Is half a second enough to guard the reveal's buttons?** At 844 × 390, scroll down 156 px and tap
   the right half of Streaky. The page scrolls back up, and puts Pour the rest or Next urn under the
   finger. On an upright phone they overlap the top 3 px of the guesses. Stet drops the second half of
   a double tap, so the ticket's rule held, but a tap about half a second later poured the urn or
   skipped its reveal.

### What's called proved

In a copy, these slips were made together, and `stet prove` still proved all 115 claims: every guess
is recorded as Fair, a purchase buys nothing, counting a finished row's right bets panics, and the
die has only two faces. README.md already called the last one only tested, and now says so of the
others too.

## 2027-01-08, a second look, at c816f32

**Two bugs found,** in the built page in Chromium. Phones and slow processors were only emulated.
G is gold and B is blue.

### Bug 1. After a killed browser, an early click anywhere loses the latest urns for good

- **Input.** In a new profile, play four urns by F, R and N, without pausing. Let urn 5's ten balls
  come out, wait two seconds, and kill the browser with SIGKILL. Start it again with the processor
  slowed four times (DevTools' `Emulation.setCPUThrottlingRate`), and open the page. As soon as it
  appears, click its empty margin once.
- **Right answer.** Urn 5, with four poured urns in the game and the same points. The ticket says
  that "a poured urn stays poured after a reload or a killed browser", and README.md that a save
  outlasts one. The click wasn't a move, or even on a control.
- **What it did.** It opened on urn 2 and stayed there. Three urns, their pours and their points were
  gone, so that 230 points became 130 in one run. Nothing said so, and another restart didn't bring
  them back.
- **How often.** In all 7 tries, 5 by mouse and 2 by touch, with the press 0.2 to 0.35 s after the page
  appeared. With no press, all 4 tries showed urn 2 for 0.3 to 0.4 s, and then urn 5. At full speed
  urn 2 showed for about 0.1 s, and none of 6 tries lost anything. So it takes a slow or busy device.

### Bug 2. The mirror's map still hides urns, and the counts that stand for them

- **Input, at 1280 × 900.** Buy urn 1 up to GGGBBGGGBB GBBGGBBBGG, which has 11 repeats, and call it
  fair. Call nine more fair after ten balls with 5 repeats, such as GGGBBGGBBG. Open Mirror, and pick
  a row.
- **Right answer.** Six dots and "+4". README.md says that the map has dots for the latest five urns
  with the same guess and rate, "and a count for the rest".
- **What it did.** It showed six dots and no count, beside "the 10 urns you called fair". The "+4" is in
  the markup, but urn 1's dot covers it.
- **Input, at 390 × 844.** Among ten urns, call just two streaky: a fair one after GGGGGBBBBG GGGBBBBGGG,
  and then a streaky one after GGGGGBBBBG GGGBBBBGGG GBBBB. Open Mirror, and pick a row.
- **Right answer.** Two dots in the streaky lane, one green and one red, since "each dot is an urn".
- **What it did.** It showed one green dot, with no count and not one red pixel. So the only urn called
  streaky seems to have been fair.
- **How often.** At that width, with the favorite backed after 10 to 25 balls, a dot was wholly covered
  in none of 10 games of ten urns, in 4 of 10 games of twenty, and in 7 of 10 games of fifty.

### What else was tried, and held

- **Against a separate model.** Review's summary, and its table of 110 urns on every page, sorted by
  each column. The mirror's rate and row from guesses, for eight kinds of player.
- **The dice.** 3,000 urns from the built page all differed, and had the stated habits and odds.
- **Keys and taps.** Enter held on Gold, Take back, See 5 more and Start over. Keys behind a dialog,
  Caps Lock, quick taps while making a row, and double taps in the mirror and on Start over.
- **Saves.** Kills in a row, a reload or a second tab while a killed game comes back, a clock set back
  a year, Back to a cached page, storage blocked by the browser, and Start over while other tabs have
  dialogs open.
- **Widths from 320 to 1,392 px,** with three sizes of the browser's font. At worst, the tabs, Review's
  table or the page scroll a little sideways.
