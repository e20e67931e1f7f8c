# Is This Urn Streaky?

A game about how streaky real randomness looks. Gold and blue balls hop out of an urn that has one
of three habits, each equally likely. A **streaky** urn repeats its last color 3 times in 4, a
**choppy** one switches 3 times in 4, and a **fair** one has no memory.

- **Play.** Ten balls are free, and each 5 more cost 5 points, up to 40 balls. You start with 30
  points, and naming the habit wins 100. The reveal charts each habit's odds after every ball, and
  you can drag along it. The keys are S, F and C to guess, M for more and N for the next urn.
- **Pour the rest**, or R, is offered on Play's reveal while balls are left inside. It brings them all
  out for free, and that urn shows 40 balls from then on. Once you move on, it can't be poured.
- **Review** lists your urns, and tells good judgment from good luck.
- **Mirror** opens after ten urns. It makes 100 balls that match your idea of fair, sets them beside
  100 coin tosses, and asks which is which. That idea comes from your latest three finished rows, or
  from your guesses until you have one.
- **Be the urn** asks you for a row of 100 balls that could pass for coin tosses. The keys are G and
  B to add a ball, and Backspace to take one back. The page bets on every ball after the first, from
  what followed the same two steps earlier in the row. The hundredth ball finishes the row for good,
  and only then do you see the counts, the bets and any giveaways: under 40 repeats or over 59, no
  run of 5, or over 59 right bets.

The game and your rows are saved in your browser. The page is written in Stet, whose pages are
experimental, and has been tried only in Chromium.

    stet run --watch                  # serves the page, and needs Node 22.15 or later
    stet prove --thorough
    stet test --thorough --scripts    # some tests need Chromium, and those in test/ Python 3.10 too

## The rules that it keeps

The rules and their claims are in site/src/rules, and the claims about the whole page are in
site/src/app.stet and session.stet. Every proof below has these limits:

- **What you see is only tested.** No proof says that a screen is given the right balls, or that it
  draws the right numbers, words, colors and marks. Tests read those back.
- **What a button or a key does is only tested.** The proofs say what each move does, and not that
  your press makes that move. For example, it's only tested that choosing Streaky records Streaky.
- **Saving is only tested:** that just the move's result is saved, and that it outlasts a reload, a
  second tab or a killed browser. A saved urn's habit and balls are taken on trust. If the browser
  can't save, the page says so and plays on, and a reload goes back to the last save.
- **The dice are only tested** to be even, and to differ from urn to urn.
- **A proof says nothing about code that crashes.** It's proved that the rules for a move, for
  counting runs and repeats, and for judging a guess never do. That isn't proved for the percentages,
  the bets, the giveaways or the making of the mirror's rows.

**Run lengths and repeat counts match the balls that were shown.** No count is stored.

- Proved: for any row of balls, the runs, their lengths, the longest run, and the counts of repeats
  and switches are right.

**A sensible guess that was unlucky is told apart from a guess against the evidence.**

- Proved: a guess is sensible exactly when the balls that were out make it at least three quarters
  as likely as each other habit, by the odds that the urns really use. The true habit never affects
  that, and the best guess is never blamed.
- Only tested: the percentages, the chart and Review's totals.

**An urn's habit is fixed before its first draw.**

- Proved: dice that are seeded by the browser's randomness pick each new urn's habit. That habit
  makes all 40 balls, by the stated odds, before any is shown.
- Proved: no move changes the habit or the balls, and draws bring them out in order. Only a guess
  opens the urn, which then shows that habit and the balls that came out.
- Proved: no move changes an opened urn, except that a pour adds its other balls. Start over and
  Erase my rows each wait for a yes in a dialog.
- Refused by the compiler: a save anywhere but in session.stet's `make_move`, `change_rows`,
  `start_over` and `erase_unreadable_rows`.
- Only tested: that the urn is saved before its first ball, and that the page never passes over one
  urn for another.

**Nothing that you press while the page is opening costs you a saved urn, point or row.** After a
crash, the newest saves take a moment to come back. Until they have, the page says that it's opening,
shows no game and ignores every move.

- Proved: nothing is saved without first asking whether the page has opened, and hearing yes.
- Only tested, in Chromium: that it opens only once the newest saves are back. Stet has no call that
  says so, and the page relies on the order of its storage calls.
- A move in the last instant before a kill can still be lost, since its copy has yet to reach the
  disk. That takes some hundredths of a second, or longer on a busy device. The tests allow two
  seconds.
- That copy is in IndexedDB. In a browser that refuses IndexedDB, a kill can lose about a minute of
  play. In one that never answers, the page goes on waiting.

**The page doesn't give a sealed habit away.**

- Proved: nothing that's still sealed affects the balls on the table, the points, the urn's number or
  the moves that are allowed. There's no reveal while the urn is sealed.
- Refused by the compiler: a view that opens an urn, looks inside it, draws, guesses or pours on a
  copy, reads the browser's storage or calls a JSON encoder that package.stet lists.
- Only tested: that there's no other leak. Tests compare the screens for urns that differ only in
  what's sealed.
- The habit is in the browser's storage, so someone who opens the developer tools can peek.

**The points add up.**

- Proved: you have 30 points, plus 100 for each right guess, less what you paid for balls, and never
  fewer than zero.
- Proved: once the balls are out, the rules allow any guess. They allow a purchase too, if you have
  5 points and the urn has 5 balls left.

**The poured balls are the ones that buying would have brought out, in the same order, and pouring
never costs or earns a point.**

- Proved: after a guess and a pour, the urn shows just the 40 balls that were sealed in, in the order
  that buying brings them out. A pour changes no points, no verdict and no other urn.
- Proved: a guess leaves something to pour exactly when fewer than 40 balls are out. There's nothing
  once the urn has been poured, or while another is sealed.
- Only tested: which balls are shown as bought or poured, that Review's totals and the mirror leave
  the poured ones out, and that older saved games open.
- Rolling the site back to the page from before pouring erases every pour at the next move. The
  points and the guesses are kept.

**A tab that has fallen behind makes no guess, purchase or pour, brings no urn and changes no row.**

- Proved: such a press is ignored if the saved game or rows differ from the tab's own copy.
- Only tested: that this copy is what the tab was showing.

**A bet depends only on the balls before it in that row.**

- Proved: the page bets on whatever has followed the last two steps more often so far, and otherwise
  on a switch. No bet looks at the ball that it's on, or at a later one. A ball that's taken back
  leaves no trace.

**Every count, mark and giveaway matches the row shown, and a finished row never changes.** Only a
row's balls are stored.

- Proved: a ball is marked exactly when the bet on it was right, the right bets are the marked
  balls, and each giveaway is found exactly when its number is past the limit.
- Proved: a press adds just its ball, and the hundredth finishes the row. Then no ball is added or
  taken back until another row is begun. No press changes, moves or drops a finished row.
- Only tested: that a row in progress shows nothing to steer by, and that a real coin shows a
  giveaway about 8% of the time.

**Making or erasing rows never changes your points, your guesses or the sealed urn.**

- This is only tested. The rows are saved apart from the game, and their rules never see it.

**The mirror sets your idea of fair beside a truly fair row.**

- Proved: the fair row is the dice's first 100 coin tosses, whatever you did.
- Proved, once you have a finished row: the other row has the average repeats of your latest three,
  or of all if there are fewer, with halves rounded up. You're found to expect too few streaks, or
  too many, exactly when their total is below or above a coin's usual range.
- Proved, until then: the other row has as many repeats as were worked out from your guesses. You're
  found to expect too few streaks, or too many, only if Review faults a guess that erred that way.
- Only tested: working out that number from your guesses, and that guesses ever lead to such a
  finding. So are the rates that are shown, that your rows take over from your guesses in the text,
  and that the two rows are unnamed until you pick and named rightly afterward.

**In each lane of the map, the dots that you can see and the counts that you can read add up to the
urns with that guess.**

- Proved: a lane's dots and counts add up to the urns with that guess, and an urn's rate is rounded
  to the nearest ninth.
- Only tested: which stack and color each urn gets, and that no dot or count touches another, at
  widths from 320 px up.

## Choices that the owner has settled

- **The rate from guesses stays uncorrected.** It follows the urns that you called fair, so after
  ten urns of ten balls a player who never errs gets 44% or 56% in about four games in ten. The
  mirror says that the gap may be luck.
- **Three quarters stays the line for "sensible".** It passes 45% against 54%, and faults 40%
  against 57%.
- **Cheating by the developer tools doesn't matter.** A player can read a sealed habit or rewrite
  it, and the page won't notice.

## Choices that the brief left open

- **Sensible** allows for toss-ups: taking a 45% chance over a 54% one isn't against the evidence.
- **The rate from your guesses** is the repeat rate across the urns that you called fair. If there
  are none, it's halfway between your choppy and streaky guesses, with 0% or 100% for one that you
  never made. After only ten urns it's a rough estimate. The fair row is never picked for effect.
- **A guess is judged on the balls that were out when you made it.** Pouring changes neither its
  verdict nor the odds that the verdict quotes, Review's totals or the mirror. So a poured urn's
  verdict says how many balls were out, and its chart labels that place "your guess". In Review's
  table the poured balls stand on trays, above a line that says when you guessed.
- **On a phone or a small tablet,** more than ten balls under the chart stand ten to a shelf. A ring
  marks the chart's ball, and a tap picks another. Where the reveal is narrow, its two buttons go
  above the heading, clear of where the guesses were. Review's table has ten balls to a shelf in any
  window that's under 1,168 px wide.
- **An urn that was opened before pouring existed** has nothing to pour, since its other balls
  weren't kept. One that was still sealed can be poured after your guess.
- **A tab that has fallen behind** another, as a frozen one can, ignores its next guess, purchase,
  pour or Next urn, and shows the newest game. One whose rows are behind ignores its next press on a
  row in the same way. Making a row in one tab never costs you a guess in another, nor the other way
  round.
- **There's no last urn.** Start over, in the review, erases the game and your rows. A saved game
  that can't be read, or whose points don't add up, is left as it is, and the page says so and offers
  Start over.
- **Rows that can't be read** are left as they are too, and the game goes on without them. Their
  notice offers Erase my rows, which keeps the game. If another tab has made readable rows by then,
  it erases nothing, and shows those.
- **A finished row's result** stays up, even after a reload, until you choose Make another. The
  buttons stay where they were, switched off, so that a tap too many lands on nothing. A ring marks
  each ball that the page called. An earlier row reopens in a dialog, where the keys do nothing.
- **A coin's usual range** is given as 40 to 59 for right bets too, and as 5 or more for the longest
  run. In the list, a row's verdict is the names of its giveaways.
- **The mirror** invites you to make a row even while it's shut. A pair that has been dealt keeps
  the guesses and rows that it began with.
- **The mirror's map** rounds each urn's repeat rate to the nearest ninth, with halves rounded up.
  Those are the rates that ten balls can have. Urns with the same guess and ninth share a stack, which
  has dots for the latest five, and a count above or below them for the rest.

## Parts

The page uses Stet's look, tabs, dialogs, toasts, tooltips, shortcuts, icons and data table. It leaves
out the shortcuts' palette and help sheet, since each screen's keys fit on one line. This copy of
Stet has no part for charts, so those are SVG written by hand.
