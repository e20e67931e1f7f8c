// A whole game. A move that comes at the wrong time changes nothing. Free and bought balls are
// drawn, one at a time, before the guess. The rest may be poured, all at once, after it.
import json { Json }

import ./balls { Color }
import ./dice { Throw }
import ./habit { Habit }
import ./round { Round }
import ./terms
import ./urn { Urn }

// `urn` is the sealed one on the table. There's none while the last of `rounds` is being revealed.
// `leftover` has the balls that are still in that open urn, until it's poured or taken away.
pub type Game {
  pub readonly rounds: List<Round>,
  pub readonly urn: Urn?,
  pub readonly points: Int,
  leftover: List<Color> = [],
}
  // Every point is accounted for, and the player is never in debt.
  claim @points
    == terms.starting_points + @rounds.sum(round => round.points()) - (@urn?.spent() else 0)
  claim @points >= 0
  claim if not @leftover.is_empty() {
    @urn is none
      and @rounds.last() is some(round)
      and round.poured.is_empty()
      and round.balls.size + @leftover.size == terms.most_balls
  }
  claim every method { keeps_its_word(old self, self) }
  // Only a guess opens an urn, only `pour_rest` empties it, and only `bring_urn` brings another.
  claim every method except [guess, pour_rest] { @rounds == old @rounds }
  claim every method except [bring_urn] {
    if old @urn is none { @urn is none }
  }

pub Game is Json

// A sealed urn either stays on the table with its habit and its balls, or is opened and shows that
// habit and the balls that were seen, with its others left over. No round is rewritten, except that
// the open urn's may gain just those balls.
pub spec fn keeps_its_word(was: Game, now: Game) -> Bool {
  sealed = was.urn else return is_left_alone(was, now) or is_poured_out(was, now)
  if now.urn is some(urn) {
    return urn.secret() == sealed.secret()
      and urn.contents() == sealed.contents()
      and urn.shown().size >= sealed.shown().size
      and now.rounds == was.rounds
  }

  opened = now.rounds.last() else return false
  now.rounds == was.rounds + [opened]
    and opened.habit == sealed.secret()
    and opened.balls == sealed.shown()
    and opened.poured.is_empty()
    and opened.balls + now.leftover == sealed.contents()
}

// The open urn keeps its balls for as long as it's on the table.
spec fn is_left_alone(was: Game, now: Game) -> Bool {
  now.rounds == was.rounds and (now.urn is not none or now.leftover == was.leftover)
}

// The last round has gained the leftover balls, and nothing else has changed.
pub spec fn is_poured_out(was: Game, now: Game) -> Bool {
  before = was.rounds.last() else return false
  after = now.rounds.last() else return false
  now.rounds == was.rounds[..was.rounds.size - 1] + [after]
    and (after.habit, after.balls, after.guess) == (before.habit, before.balls, before.guess)
    and before.poured.is_empty()
    and after.poured == was.leftover
    and now.leftover.is_empty()
    and now.urn is none
    and now.points == was.points
}

// Two games that differ only in what's still sealed give the same answer to all that a view asks.
pub proof fn gives_nothing_away(one: Game, other: Game) {
  claim if one.urn is some(a)
      and other.urn is some(b)
      and (one.rounds, a.shown(), a.allowed) == (other.rounds, b.shown(), b.allowed) {
    one.revealed() is none
      and one.shown() == other.shown()
      and one.points == other.points
      and one.urn_number() == other.urn_number()
      and one.is_drawing() == other.is_drawing()
      and one.can_guess() == other.can_guess()
      and one.can_buy() == other.can_buy()
      and one.can_pour_rest() == other.can_pour_rest()
      and a.has_handful() == b.has_handful()
  }
}

// An urn that's opened and then poured shows the very balls that buying was bringing out, all 40
// and in their order.
pub proof fn pours_what_buying_would(sealed: Game, opened: Game, poured: Game) {
  claim if sealed.urn is some(urn)
      and opened.urn is none
      and keeps_its_word(sealed, opened)
      and is_poured_out(opened, poured) {
    poured.shown() == urn.contents() and poured.points == opened.points
  }
}

pub fn Game.new() -> Game {
  claim result.points == 30 and result.rounds.is_empty() and result.urn is none

  Game { rounds: [], urn: none, points: terms.starting_points, leftover: [] }
}

// The round whose urn stands open on the table.
pub fn Game.revealed(self) -> Round? {
  claim (result is none) == (@urn is not none or @rounds.is_empty())
  claim if result is some(round) {
    round == @rounds[@rounds.size - 1] and round.balls + round.poured == @shown()
  }

  if @urn is none { @rounds.last() } else { none }
}

// The balls on the table.
pub fn Game.shown(self) -> List<Color> {
  claim if @urn is some(urn) { result == urn.shown() }

  if @urn is some(urn) { return urn.shown() }
  @rounds.last()?.shown() else []
}

// Which urn is on the table, counting from 1.
pub fn Game.urn_number(self) -> Int {
  if @revealed() is none { @rounds.size + 1 } else { @rounds.size }
}

pub fn Game.is_drawing(self) -> Bool {
  claim result == (@urn is some(urn) and @shown().size < urn.allowed)

  @urn is some(urn) and urn.is_drawing()
}

pub fn Game.can_guess(self) -> Bool {
  claim result == (@urn is some(urn) and @shown().size == urn.allowed)

  @urn is some(urn) and not urn.is_drawing()
}

pub fn Game.can_buy(self) -> Bool {
  claim result == (@can_guess() and @shown().size + 5 <= 40 and @points >= 5)

  @can_guess() and @urn is some(urn) and urn.has_handful() and @points >= terms.handful_price
}

// An urn that was opened before leftovers were saved has none, however few of its balls are out.
pub fn Game.can_pour_rest(self) -> Bool {
  claim if result { @revealed() is not none and @shown().size < 40 }

  not @leftover.is_empty()
}

// The seed alone picks the habit and the balls, so nothing that the player has done can sway them.
pub fn Game.bring_urn(edit self, seed: u64) {
  claim never panics
  claim if old @urn is none {
    @urn is some(urn) and urn.comes_from(Throw(seed)) and @is_drawing() and @shown().is_empty()
  } else {
    identical(self, old self)
  }

  claim @points == old @points

  if @urn is not none { return }
  @leftover = []
  @urn = Urn(Throw(seed))
}

pub fn Game.draw(edit self) {
  claim never panics
  claim if old @is_drawing() {
    @shown().size == (old @shown()).size + 1 and @points == old @points
  } else {
    identical(self, old self)
  }

  if edit @urn is some(urn) { urn.draw() }
}

pub fn Game.buy_handful(edit self) {
  claim never panics
  claim if old @can_buy() { @points == old @points - 5 } else { identical(self, old self) }
  claim if old @can_buy() {
    @shown() == old @shown() and @urn?.allowed == @shown().size + 5
  }

  if not @can_buy() { return }
  if edit @urn is some(urn) { urn.allow_handful() }
  @points -= terms.handful_price
}

pub fn Game.guess(edit self, guess: Habit) {
  claim never panics
  claim if old @can_guess() { @revealed()?.guess == guess } else { identical(self, old self) }
  claim if old @can_guess() { @can_pour_rest() == (@shown().size < 40) }

  urn = @urn else return
  if urn.is_drawing() { return }
  round = urn.open(guess)
  @points += round.winnings()
  @rounds.push(round)
  @leftover = urn.inside()
  @urn = none
}

pub fn Game.pour_rest(edit self) {
  claim never panics
  claim if old @can_pour_rest() {
    is_poured_out(old self, self) and @shown().size == 40
  } else {
    identical(self, old self)
  }

  claim @points == old @points

  if not @can_pour_rest() { return }
  @rounds[@rounds.size - 1].poured = @leftover
  @leftover = []
}
