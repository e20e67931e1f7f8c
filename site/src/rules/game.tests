fn draw_all(edit game: Game) {
  while game.is_drawing() { game.draw() }
}

fn game_with_urn(seed: u64) -> Game {
  var game = Game()
  game.bring_urn(seed)
  draw_all(edit game)
  game
}

fn buy(edit game: Game, handfuls: Int) {
  for _ in 0..handfuls {
    game.buy_handful()
    draw_all(edit game)
  }
}

test "a handful is added after the balls that were already out" (seed: u64) {
  var game = game_with_urn(seed)
  free = game.shown()
  buy(edit game, 1)
  expect (free.size, game.shown().size, game.points) == (10, 15, 25)
  expect game.shown()[..10] == free
}

test "nothing can be bought or guessed while balls are coming out" {
  var game = game_with_urn(1)
  game.buy_handful()
  game.buy_handful()
  game.guess(:fair)
  expect game.points == 25 and game.rounds.is_empty()
}

test "the starting points empty one urn, and only a win buys more" (seed: u64, guess: Habit) {
  var game = game_with_urn(seed)
  buy(edit game, 7)
  expect (game.shown().size, game.points) == (40, 0)

  game.guess(guess)
  game.bring_urn(seed)
  draw_all(edit game)
  expect game.urn_number() == 2 and game.can_guess()
  expect game.can_buy() == (game.rounds[0].habit == guess)
}

test "pouring shows for free what buying would have" (seed: u64, guess: Habit) {
  var buyer = game_with_urn(seed)
  buy(edit buyer, 6)

  for handfuls in 0..=6 {
    var game = game_with_urn(seed)
    buy(edit game, handfuls)
    game.guess(guess)
    expect game.shown().size == 10 + 5 * handfuls and game.can_pour_rest() == (handfuls < 6)

    (points, verdict) = (game.points, game.rounds[0].verdict())
    for _ in 0..2 {
      game.pour_rest()
      expect game.shown() == buyer.shown() and not game.can_pour_rest()
      expect (game.points, game.rounds[0].verdict()) == (points, verdict)
    }
  }
}

test "neither a sealed urn nor one that was left behind can be poured" (seed: u64) {
  var game = game_with_urn(seed)
  game.pour_rest()
  expect game == game_with_urn(seed)

  game.guess(:fair)
  game.bring_urn(seed)
  game.pour_rest()
  expect game.shown().is_empty() and game.rounds[0].shown().size == 10
}

// Over 900 urns, 60 is more than four standard deviations.
test "the three habits come up equally often" {
  habits = List.filled_by(900, seed => {
    var game = game_with_urn(u64(seed))
    game.guess(:fair)
    game.rounds[0].habit
  })

  for habit in Habit.all {
    expect (habits.count(other => other == habit) - 300).abs() < 60
  }
}

// Each habit gets about 11,700 pairs, so 0.02 is more than four standard deviations.
test "a game's balls repeat as often as the habit that its reveal names" {
  rounds = List.filled_by(900, seed => {
    var game = game_with_urn(u64(seed))
    buy(edit game, 6)
    game.guess(:fair)
    game.rounds[0]
  })

  for (habit, stated) in [(Habit.streaky, 0.75), (Habit.fair, 0.5), (Habit.choppy, 0.25)] {
    named = rounds.filter(round => round.habit == habit)
    rate = F64(named.sum(round => balls.repeats(round.balls))) / F64(named.size * 39)
    expect (rate - stated).abs() < 0.02
  }
}
