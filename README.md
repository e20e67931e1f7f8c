# Is This Urn Streaky?

A game about how streaky real randomness looks. Gold and blue balls hop out of an urn that has one
of three habits, each equally likely. A **streaky** urn repeats its last color 3 times in 4, a
**choppy** one switches 3 times in 4, and a **fair** one has no memory.

- **Play.** Ten balls are free, and each 5 more cost 5 points, up to 40 balls. You start with 30
  points, and naming the habit wins 100. The reveal charts each habit's odds after every ball, and
  you can drag along it. The keys are S, F and C to guess, M for more and N for the next urn.
- **Pour the rest**, or R, is offered on Play's reveal while balls are left inside. It brings them all
  out for free, and that urn shows 40 balls from then on. Once you move on, it can't be poured.
- **Review** lists your urns, and tells good judgment from good luck.
- **Mirror** opens after ten urns. It makes 100 balls that match your idea of fair, sets them beside
  100 coin tosses, and asks which is which. That idea comes from your latest three finished rows, or
  from your guesses until you have one.
- **Be the urn** asks you for a row of 100 balls that could pass for coin tosses. The keys are G and
  B to add a ball, and Backspace to take one back. The page bets on every ball after the first, from
  what followed the same two steps earlier in the row. The hundredth ball finishes the row for good,
  and only then do you see the counts, the bets and any giveaways: under 40 repeats or over 59, no
  run of 5, or over 59 right bets.

The game and your rows are saved in your browser. The page is written in Stet, whose pages are
experimental, and has been tried only in Chromium.

    stet run --watch                  # serves the page, and needs Node 22.15 or later
    stet prove --thorough
    stet test --thorough --scripts    # some tests need Chromium, and those in test/ Python 3.10 too

## The rules that it keeps

The rules and their claims are in site/src/rules, and the claims about the whole page are in
site/src/app.stet and session.stet. A proof covers the calls that return, and it's proved that no
move, count or verdict panics. No proof covers what a view draws. Tests read back its text, classes
and positions, and the colors of the balls, the verdicts and the habits.

**Run lengths and repeat counts match the balls that were shown.** No count is stored.

- Proved, for any row: its runs cover it exactly, each is one color, and none could be longer. Their
  lengths, the counts of repeats and switches, and the longest run are right.
- Only tested: that the page counts the same balls that it draws, and puts each link and length on
  the right ball. Tests read the balls back from the stage, the chart, the review and the mirror,
  and count them again.

**A sensible guess that was unlucky is told apart from a guess against the evidence.**

- Proved: a guess is judged sensible exactly when the balls that came out before it make it at least
  three quarters as likely as every other habit. The true habit never affects that, and the best
  guess is never blamed. The chances that are weighed are those of the rule that picks each next
  ball, given an even die. A guess or a purchase is ignored unless the saved game is the one that its tab holds.
- Only tested: that the reveal, the review's totals, its table, its replays and the shelf of small
  urns give the sensible look to just the sensible guesses. So are the percentages, the chart, the
  wording and the totals themselves, and that the session passes on the game that its tab showed.

**An urn's habit is fixed before its first draw.**

- Proved: each new urn's seed comes from the browser's random bytes. That seed's dice alone pick its
  habit, and that same habit makes all 40 of its balls, by the stated odds, before any is shown.
- Proved: no draw, purchase or guess changes the habit or the balls, which come out in order, one at
  a time. Only a guess opens the urn, which then has that habit and shows just the balls that came
  out. No move rewrites a round, except that a pour adds the open urn's other balls to it. Start over
  waits for a yes in a dialog.
- Refused by the compiler: a save anywhere but in session.stet's `make_move`, `change_rows` and
  `start_over`.
- Only tested: that the dice are even and differ from seed to seed, that no seed is passed over, and
  that `make_move` saves just the proved move. So is that the urn is saved before its first ball,
  and that a reload, a second tab or a killed browser keeps it.
- A saved urn's habit and balls are taken on trust. If the browser can't save, the page says so and
  plays on, and a reload goes back to the last save.

**The page doesn't give a sealed habit away.**

- Proved: the balls on the table, the points, the urn's number and the moves that are allowed don't
  depend on the habit or on the balls still inside, and there's no reveal while the urn is sealed.
- Refused by the compiler, through package.stet: a view that opens an urn or looks inside it, draws,
  guesses or pours on a copy, reads the browser's storage or calls one of the JSON encoders that are
  listed there.
- Only tested: any other leak, such as through a method that's added later. Tests compare urns that
  differ only in what's sealed. They compare all of the stage's markup for generated urns, and all
  of each screen's for three urns that are waiting for a guess.
- The habit is in the browser's storage, so someone who opens the developer tools can peek.

**A bet depends only on the balls before it in that row.**

- Proved: each bet is on whatever followed the last two steps more often among the balls before it,
  and otherwise on a switch. Of two rows that start alike and then differ, the page calls that ball
  rightly in just one, whatever comes later. Taking a ball back leaves just the balls before it.
- Only tested: that the page gives the bets the row that it shows.

**Every count, mark and giveaway matches the row shown, and a finished row never changes.** Only a
row's balls are stored.

- Proved: a ball is marked exactly when the bet on it was right, the right bets are the marked
  balls, and each giveaway is found exactly when its number is past the limit.
- Proved: a press adds just its ball, and the hundredth finishes the row. Then no ball is added or
  taken back until another row is begun. No press changes, moves or drops a finished row, and a
  press is ignored unless the saved rows are the ones that its tab holds.
- Only tested: the rings, numbers and words that the result and the list show, that a row in
  progress shows nothing to steer by, the keys, and the 8%. So is that `change_rows` saves just the
  proved press, and that a reload or a killed browser keeps it.

**Making rows never changes your points, your guesses or the sealed urn.**

- The rows are saved under a key of their own, and their rules are never given the game.
- Only tested: that a press leaves the saved game as it was, byte for byte, even after a move that
  its tab hasn't heard of. The prover can't say which key a save goes to.

**The poured balls are the ones that buying would have brought out, in the same order, and pouring
never costs or earns a point.**

- Proved: a guess followed by a pour shows just the 40 balls that were sealed in, in the order that
  buying brings them out. A pour adds those balls to the last round, and changes no points, no
  verdict and no other round.
- Proved: after a guess, there's something to pour exactly when fewer than 40 balls are out. There's
  nothing once the urn has been poured, or while another is sealed. A pour is ignored unless the
  saved game is the one that its tab holds.
- Only tested: the button and the key, that every screen draws the poured balls, which balls the chart
  calls bought, and that Review's totals and the mirror leave the poured ones out. So is that a
  reload or a killed browser keeps a pour, and that older saved games open.
- A tab that's still running the page from before pouring forgets every pour when it next saves, as
  it does whenever a ball is drawn. The points and the guesses are kept.

It's also proved that the points add up and never go below zero, and that once the balls are out, a
guess is always taken, and so is a purchase if there are 5 points and 5 balls left. The mirror's
fair row is proved to be a coin toss for each of its seed's first 100 rolls, whatever you did.
Hiding which row is which is only tested, and so are the mirror's rates and sentences.

- With finished rows, it's proved that the other row has the average repeats of the latest three, or
  of all if there are fewer, with halves rounded up. A lean is found exactly when their total is
  outside a coin's usual range.
- With none, that row is proved to have exactly as many repeats as were worked out from your
  guesses, and that working is only tested. It's proved that the mirror finds that you expect too
  few streaks, or too many, only if the review faults a guess that erred that way. That it ever
  finds so is only tested.
- That the page shows the lean from your rows, once you have any, is only tested.

## Choices that the owner has settled

- **The rate from guesses stays uncorrected.** It follows the urns that you called fair, so after
  ten urns of ten balls a player who never errs gets 44% or 56% in about four games in ten. The
  mirror says that the gap may be luck.
- **Three quarters stays the line for "sensible".** It passes 45% against 54%, and faults 40%
  against 57%.
- **Cheating by the developer tools doesn't matter.** A player can read a sealed habit or rewrite
  it, and the page won't notice.

## Choices that the brief left open

- **Sensible** allows for toss-ups: taking a 45% chance over a 54% one isn't against the evidence.
- **The rate from your guesses** is the repeat rate across the urns that you called fair. If there
  are none, it's halfway between your choppy and streaky guesses, with 0% or 100% for one that you
  never made. After only ten urns it's a rough estimate. The fair row is never picked for effect.
- **A guess is judged on the balls that were out when you made it.** Pouring changes neither its
  verdict nor the odds that the verdict quotes, Review's totals or the mirror. The chart marks where
  the poured balls begin.
- **On a phone or a small tablet,** more than ten balls under the chart stand ten to a shelf. A ring
  marks the chart's ball, and a tap picks another. Where the reveal is narrow, its two buttons go
  above the heading, clear of where the guesses were.
- **An urn that was opened before pouring existed** has nothing to pour, since its other balls
  weren't kept. One that was still sealed can be poured after your guess.
- **A tab that has fallen behind** another, as a frozen one can, ignores its next guess, purchase or
  pour, and shows the newest game. One whose rows are behind ignores its next press on a row in the
  same way. Making a row in one tab never costs you a guess in another, nor the other way round.
- **There's no last urn.** Start over, in the review, erases the game and your rows. A saved game
  that can't be read, or whose points don't add up, is left as it is, and the page says so and offers
  Start over. So are rows that can't be read, and meanwhile the game goes on without them.
- **A finished row's result** stays up, even after a reload, until you choose Make another. The
  buttons stay where they were, switched off, so that a tap too many lands on nothing. A ring marks
  each ball that the page called. An earlier row reopens in a dialog, where the keys do nothing.
- **A coin's usual range** is given as 40 to 59 for right bets too, and as 5 or more for the longest
  run. In the list, a row's verdict is the names of its giveaways.
- **The mirror** invites you to make a row even while it's shut. A pair that has been dealt keeps
  the guesses and rows that it began with.
- **The mirror's map** has dots for the latest five urns with the same guess and rate, and a count
  for the rest.

## Parts

The page uses Stet's look, tabs, dialogs, toasts, tooltips, shortcuts, icons and data table. It leaves
out the shortcuts' palette and help sheet, since each screen's keys fit on one line. This copy of
Stet has no part for charts, so those are SVG written by hand.
