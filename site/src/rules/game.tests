fn pour(edit game: Game) {
  while game.is_pouring() { game.draw() }
}

fn game_with_urn(seed: u64) -> Game {
  var game = Game()
  game.bring_urn(seed)
  pour(edit game)
  game
}

test "a handful is added after the balls that were already out" (seed: u64) {
  var game = game_with_urn(seed)
  free = game.shown()
  game.buy_handful()
  pour(edit game)
  expect (free.size, game.shown().size, game.points) == (10, 15, 25)
  expect game.shown()[..10] == free
}

test "nothing can be bought or guessed while balls are coming out" {
  var game = game_with_urn(1)
  game.buy_handful()
  game.buy_handful()
  game.guess(:fair)
  expect game.points == 25 and game.rounds.is_empty()
}

test "the starting points empty one urn, and only a win buys more" (seed: u64, guess: Habit) {
  var game = game_with_urn(seed)
  for _ in 0..7 {
    game.buy_handful()
    pour(edit game)
  }

  expect (game.shown().size, game.points) == (40, 0)

  game.guess(guess)
  game.bring_urn(seed)
  pour(edit game)
  expect game.urn_number() == 2 and game.can_guess()
  expect game.can_buy() == (game.rounds[0].habit == guess)
}

// Over 900 urns, 60 is more than four standard deviations.
test "the three habits come up equally often" {
  habits = List.filled_by(900, seed => {
    var game = game_with_urn(u64(seed))
    game.guess(:fair)
    game.rounds[0].habit
  })

  for habit in Habit.all {
    expect (habits.count(other => other == habit) - 300).abs() < 60
  }
}

// Each habit gets about 11,700 pairs, so 0.02 is more than four standard deviations.
test "a game's balls repeat as often as the habit that its reveal names" {
  rounds = List.filled_by(900, seed => {
    var game = game_with_urn(u64(seed))
    while game.can_buy() {
      game.buy_handful()
      pour(edit game)
    }

    game.guess(:fair)
    game.rounds[0]
  })

  for (habit, stated) in [(Habit.streaky, 0.75), (Habit.fair, 0.5), (Habit.choppy, 0.25)] {
    named = rounds.filter(round => round.habit == habit)
    rate = F64(named.sum(round => balls.repeats(round.balls))) / F64(named.size * 39)
    expect (rate - stated).abs() < 0.02
  }
}
