// What happens without a press: the first urn comes, and free or bought balls come out one by one.
import ./opening { has_opened }
import ./saved_game

const time_between_balls = 250ms

live can_play = has_opened() and not saved_game.is_unreadable

task bring_first_urn {
  run while @can_play and saved_game.current.urn is none and saved_game.current.rounds.is_empty()

  saved_game.make_move(:bring_urn)
}

task draw_balls {
  run while @can_play and saved_game.current.is_drawing()

  loop {
    await sleep(time_between_balls)
    saved_game.draw_ball()
  }
}
