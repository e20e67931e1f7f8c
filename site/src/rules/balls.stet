// Balls, and the counts that are read from a row of them.

import json { Json }

pub type Color = gold | blue
pub Color is Json

pub table Color.other(self) -> Color {
  :gold => :blue
  :blue => :gold
}

// A stretch of one color, from the ball at `start` up to the one before `end`.
pub data Run { color: Color, start: Size, end: Size }

pub fn Run.length(self) -> Int {
  claim if @start <= @end { result == range_list(@start, @end).size }

  @end - @start
}

// Every ball but the first makes a pair with the ball before it.
pub fn pairs(balls: [Color]) -> Int { max(balls.size - 1, 0) }

// How many balls have the color of the ball before.
pub fn repeats(balls: [Color]) -> Int {
  claim result == range_list(1, balls.size).count(i => balls[i] == balls[i - 1])

  var count = 0
  for i in 1..balls.size {
    if balls[i] == balls[i - 1] { count += 1 }
  }

  count
}

// How many balls differ from the ball before.
pub fn switches(balls: [Color]) -> Int {
  claim never panics
  claim result == range_list(1, balls.size).count(i => balls[i] != balls[i - 1])

  pairs(balls) - repeats(balls)
}

pub fn runs(balls: [Color]) -> List<Run> {
  // The runs cover the row from end to end, with no gap and no overlap.
  claim result.is_empty() == balls.is_empty()
  claim result.is_empty() or (result[0].start == 0 and result[result.size - 1].end == balls.size)
  claim every i in 1..result.size { result[i - 1].end == result[i].start }

  // Each holds only its own color, and none could be longer.
  claim every run in result { is_one_color(balls, run) }
  claim every i in 1..result.size { result[i - 1].color != result[i].color }

  // The runs and the repeat count can't disagree, since a ball either repeats or starts a run.
  claim result.size + repeats(balls) == balls.size

  var found = List<Run>()
  for i, color in balls {
    if i > 0 and color == balls[i - 1] {
      found[found.size - 1].end = i + 1
    } else {
      found.push(Run { color, start: i, end: i + 1 })
    }
  }

  found
}

spec fn is_one_color(balls: [Color], run: Run) -> Bool {
  run.start < run.end <= balls.size and every i in run.start..run.end { balls[i] == run.color }
}

// The length of the longest run, which is 0 if there are no balls.
pub fn longest_run(balls: [Color]) -> Int {
  claim never panics
  claim every run in runs(balls) { run.length() <= result }
  claim if balls.is_empty() {
    result == 0
  } else {
    any run in runs(balls) { run.length() == result }
  }

  runs(balls).map(run => run.length()).max() else 0
}
