# Is This Urn Streaky?

Real randomness looks streakier than most people expect. In this game you watch gold and blue balls
come out of an urn, guess its hidden habit, and learn how good your sense of chance is.

## Start the page and play an urn

With Stet and Node 22.15 or later, run this, and open http://127.0.0.1:8080. Stet's pages are
experimental, and this one has been tried only in Chromium.

    stet run --watch

Each urn has one of three equally likely habits. A **streaky** urn repeats its last color 3 times in
4, a **choppy** one switches 3 times in 4, and a **fair** one has no memory.

1. Watch the ten free balls being drawn. You start with 30 points, and M buys 5 more balls for 5
   points, up to 40 balls.
2. Guess with S, F or C. The right habit wins 100 points.
3. Drag along the reveal's chart to see each habit's odds after every ball.
4. If balls are left inside, R pours the rest for free. Once you move on, that urn can't be poured.
5. Press N for the next urn. There's no last one.

Every key has a button too, and your browser saves as you go. There are three more screens:

- **Review** lists your urns, and tells good judgment from good luck.
- **Mirror** opens after ten urns. It sets 100 balls that match your idea of fair beside 100 coin
  tosses, and asks which is which.
- **Be the urn** asks you for a row of 100 balls that could pass for coin tosses. G and B add a ball,
  and Backspace takes one back.

## An example

The urns are random, but a row always gets the same result. Choose Be the urn, and type `ggbb` 25
times. The page says "Finished, with 2 giveaways", and shows:

    No long run. Your longest is 2, and a coin’s is usually 5 or more.
    Predictable. The page won 97 bets, and against a coin it usually wins 40 to 59.

Your 50 repeats are what a coin would make, but your pattern gave you away.

## The rules

The rules in bold must always hold. What's *proved* holds for every input, and what's *tested* holds
for the cases that were tried. All the proofs share these limits:

- It's only tested that a screen shows the right balls, numbers, words, colors and marks, and that
  each button or key makes the right move.
- It's only tested that the dice are even, and differ from urn to urn.
- It's only tested that just a move's result is saved, that it outlasts a reload, a second tab or a
  killed browser, and that older saves open. A saved urn's habit and balls are taken on trust.
- A proof says nothing about code that crashes. The rules for moves, for counting runs and repeats,
  and for judging a guess are proved never to crash. The percentages, the bets, the giveaways and the
  making of the mirror's rows aren't.

### Urns and points

**An urn's habit is fixed before its first draw.** It's proved that dice, seeded by the browser's
randomness, pick the habit, which makes all 40 balls by the stated odds before any is shown. It's
also proved that no move changes them, that draws bring them out in order, and that only a guess
opens the urn. The urn then shows that habit and the balls that came out, and only a pour can change
it. It's only tested that an urn is saved before its first ball, and is never passed over for another.

**The page doesn't give a sealed habit away.** It's proved that a sealed urn has no reveal, and that
nothing sealed affects the balls on the table, the points, the urn's number or the moves allowed. The
compiler refuses a view that opens an urn, looks inside it, draws, guesses or pours on a copy, reads
the browser's storage or calls a JSON encoder that package.stet lists. Other leaks are only tested
for.

**Run lengths and repeat counts match the balls that were shown.** No count is stored. The runs,
their lengths, the longest run, the repeats and the switches are proved right for any balls.

**The points add up.** It's proved that you have 30 points, plus 100 for each right guess, less what
you paid, and never fewer than zero. It's also proved that once the balls are out, you may make any
guess, or buy if you have 5 points and the urn has 5 balls left.

**A sensible guess that was unlucky is told apart from a guess against the evidence.** It's proved
that a guess is sensible exactly when the balls that were out make it at least three quarters as
likely as each other habit, by the urns' real odds. So the true habit plays no part, and the best
guess is never blamed. The percentages, the chart and Review's totals are only tested.

**Pouring shows the balls that buying would have drawn, in order, and changes no points, no verdict
and no other urn.** That's proved. So is that a guess leaves something to pour exactly when fewer
than 40 balls are out, and that nothing is left after a pour or while another urn is sealed.

A poured urn shows 40 balls from then on, but its verdict's odds, Review's totals and the mirror go by
those that were out at the guess. Its verdict says how many that was, and its chart labels the place
"your guess". In Review's table the poured balls stand on trays, above a line that says when you
guessed. All this is only tested.

### Rows

**A bet depends only on the balls before it in that row.** Each ball after the first is a step: a
repeat or a switch. It's proved that the page bets on whichever has followed the last two steps more
often so far, and otherwise on a switch, and that a ball that's taken back leaves no trace.

**Every count, mark and giveaway matches the row shown.** Only the balls are stored. It's proved that
a ball is marked exactly when the bet on it was right, that the right bets are the marked balls, and
that a giveaway is found exactly when a number is outside a coin's usual range. That range is 40 to 59
repeats and a longest run of 5 or more. It's given as 40 to 59 for right bets too, but only more is a
giveaway. It's only tested that a row in progress shows nothing to steer by, and that a coin shows a
giveaway about 8% of the time.

**A finished row never changes.** It's proved that a press adds just its ball, that the hundredth
finishes the row, and that no press changes, moves or drops a finished row. No ball is added or taken
back until another row is begun.

The result has a ring on each marked ball, and stays up until you choose Make another, even after a
reload. The buttons stay in place, switched off, so that a tap too many does nothing. The list of rows
names each one's giveaways, and reopens it in a dialog, where the keys do nothing.

**Making or erasing rows never changes your points, your guesses or the sealed urn.** The rows are
saved apart from the game, but this is only tested.

### The mirror

**The mirror sets your idea of fair beside a truly fair row.** The fair row is proved to be the dice's
first 100 coin tosses, whatever you did. The other row comes from one of two places:

- Once you have a finished row, it's proved to have the average repeats of your latest three, or of
  all if there are fewer, with halves rounded up. It's also proved that you're found to expect too few
  streaks, or too many, exactly when their total is below or above a coin's usual range.
- Until then, it goes by the repeat rate of the urns that you called fair. If there are none, the rate
  is halfway between your choppy and streaky guesses, with 0% or 100% for one that you never made.
  It's proved that the row has the repeats that were worked out, and that you're found to expect too
  few streaks, or too many, only if Review faults a guess that erred that way. Working out the number,
  and that guesses ever lead to such a finding, are only tested.

It's only tested that the rates shown are right, that rows take over from guesses in the text, and
that the pair is unnamed until you pick and named rightly afterward. A pair keeps the guesses and rows
that it was dealt from. The mirror invites you to make a row even while it's shut.

**In each lane of the mirror's map, the dots and counts add up to the urns with that guess.** That's
proved, and so is that each urn's rate is rounded to the nearest ninth, with halves rounded up. Those
are the rates that ten balls can have. Urns with the same guess and ninth share a stack, with dots for
the latest five and a count above or below for the rest. Each urn's stack and color are only tested,
as is that no dot or count touches another at widths from 320 px up.

### Saving

**Start over and Erase my rows each wait for a yes in a dialog.** That's proved. The compiler refuses
a save anywhere but in the functions for those two, a move, a draw and a press on a row. Start over,
in Review, erases the game and your rows.

A game that can't be read, or whose points don't add up, is left as it is, and the page says so and
offers Start over. Rows that can't be read are left too, and the game goes on without them. Their
notice offers Erase my rows, which keeps the game. If another tab has made readable rows by then, it
shows those and erases nothing. If the browser can't save, the page says so and plays on, and a reload
goes back to the last save.

**Nothing that you press while the page is opening costs you a saved urn, point or row.** After a
crash, the newest saves take a moment to come back from IndexedDB. Until then, the page says that it's
opening, shows no game and ignores every move. It's proved that every save first asks whether the
page has opened, and hears yes. That it opens only once the saves are back is only tested, in
Chromium, and relies on the order of Stet's storage calls.

A move in the last instant before a kill can still be lost. That instant is some hundredths of a
second, or longer on a busy device, and the tests allow two seconds. If the browser refuses IndexedDB,
a kill can lose about a minute of play. If IndexedDB never answers, the page goes on waiting.

**A tab that has fallen behind makes no guess, purchase or pour, brings no urn and changes no row.** A
frozen tab can miss another's saves. It then ignores its next press, and shows the newest game or
rows. It's proved that a press is ignored if the save differs from the tab's own copy, and only tested
that this copy is what the tab showed. A row in one tab never costs you a guess in another, nor the
other way round.

An urn that was opened before pouring existed has nothing to pour, but one that was still sealed can
be poured after your guess. Rolling the site back to before pouring erases every pour at the next
move, and keeps the points and guesses.

### Small screens

On a phone or a small tablet, more than ten balls under the chart stand ten to a shelf. A ring marks
the chart's ball, and a tap picks another. A narrow reveal puts its two buttons above the heading,
clear of where the guesses were. Review's table has ten balls to a shelf in a window that's under
1,168 px wide.

### Choices that the owner has settled

- The rate from guesses stays uncorrected. After ten urns of ten balls, a player who never errs gets
  44% or 56% in about four games in ten, and the mirror says that the gap may be luck.
- Three quarters stays the line for "sensible", which allows for toss-ups. It passes 45% against 54%,
  and faults 40% against 57%.
- Cheating doesn't matter. The developer tools can read or rewrite a sealed habit in the browser's
  storage, and the page won't notice.

## For the next programmer

| To find | Look in |
|-|-|
| The rules, with their claims and tests | site/src/rules |
| Saving, moves, erasing and the timer for the balls | site/src/session |
| The page's frame, and the claims about the whole page | site/src/app.stet |
| The screens | site/src/views, from play.stet, review.stet, mirror.stet and studio.stet (Be the urn) |
| Sentences that depend on numbers | site/src/wording.stet |
| Which files may touch an urn or the storage | package.stet |
| The page's tests, in a file for each subject | site/src/*.tests |
| Tests of crashes, opening and styles in the built page | test/ |

In the code, free and bought balls are *drawn*, and only Pour the rest *pours*. A change has to pass
both of these commands. The tests need Chromium and Python 3.10, and take about a quarter of an hour.

    stet prove --thorough
    stet test --thorough --scripts

The page uses Stet's look, tabs, dialogs, toasts, tooltips, shortcuts, icons and data table. It leaves
out the shortcuts' palette and help sheet, since each screen's keys fit on one line. This copy of
Stet has no part for charts, so those are SVG written by hand.
