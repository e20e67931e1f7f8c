// The rows that the player has made by hand. A press that comes at the wrong time changes nothing.
import json { Json }

import ./balls { Color }

pub const row_size = 100

pub type Row = List<Color> where it.size == row_size

// `finished` has the oldest first. `draft` is the row in progress, and there's none while the last
// of `finished` is showing its result. Only balls are kept, so one that's taken back leaves no
// trace.
pub type Rows { pub readonly finished: List<Row>, pub readonly draft: List<Color>? }
  claim if @draft is some(draft) { draft.size < row_size } else { not @finished.is_empty() }
  claim every method { keeps_finished(old self, self) }

pub Rows is Json

// No finished row is changed, moved or dropped.
pub spec fn keeps_finished(was: Rows, now: Rows) -> Bool {
  was.finished.size <= now.finished.size
    and every i in 0..was.finished.size { now.finished[i] == was.finished[i] }
}

pub fn Rows.new() -> Rows {
  claim result.is_empty()

  Rows { finished: [], draft: some([]) }
}

pub fn Rows.is_empty(self) -> Bool { @finished.is_empty() and @draft?.size == 0 }

// The row whose result is showing.
pub fn Rows.just_finished(self) -> Row? {
  claim (result is none) == (@draft is not none)
  claim if result is some(row) { row == @finished[@finished.size - 1] }

  if @draft is none { @finished.last() } else { none }
}

pub fn Rows.add(edit self, color: Color) {
  claim never panics
  claim match old @draft {
    none => identical(self, old self)
    some(draft) if draft.size < 99 => @draft == draft + [color] and @finished == old @finished
    some(draft) => @draft is none
      and @finished.size == old @finished.size + 1
      and @finished[@finished.size - 1] == draft + [color]
  }

  var balls = @draft else return
  balls.push(color)
  if balls.size < row_size {
    @draft = balls
  } else {
    @finished.push(balls)
    @draft = none
  }
}

pub fn Rows.take_back(edit self) {
  claim never panics
  claim if old @draft is some(draft) and not draft.is_empty() {
    @draft == draft[..draft.size - 1] and @finished == old @finished
  } else {
    identical(self, old self)
  }

  if edit @draft is some(draft) { _ = draft.pop() }
}

pub fn Rows.begin_another(edit self) {
  claim never panics
  claim if old @draft is none {
    @draft?.size == 0 and @finished == old @finished
  } else {
    identical(self, old self)
  }

  if @draft is none { @draft = some([]) }
}
