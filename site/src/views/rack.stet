// Balls on shelves, read like lines of text. A link joins each repeat to the ball before it, and
// the last ball of a run carries the run's length.
import ../rules/balls { Color, runs }

// The room that one ball takes, in the drawing's units.
pub const cell = 50

// The middle of a ball's place.
fn place(index: Int, columns: Int) -> (Int, Int) {
  (index % columns * cell + cell / 2, index / columns * cell + cell / 2)
}

// The row as a screen reader says it, such as "3 gold, 1 blue".
pub fn describe(row: [Color]) -> Text {
  if row.is_empty() { return "No balls yet" }
  runs(row).map(run => "{run.length()} {run.color.name}").join(", ")
}

// This goes inside an <svg>. `sockets` is how many places to mark, whether or not they're filled.
pub view Rack(row: [Color], columns: Int, sockets: Int = 0) {
  <Sockets count={sockets} columns={columns}/>
  for run in runs(row) key run.start {
    for i in run.start + 1..run.end { <Link index={i} color={run.color} columns={columns}/> }
  }
  for run in runs(row) key run.start {
    for i in run.start..run.end {
      (x, y) = place(i, columns)
      <g class="flight" style.--x="{x}px" style.--y="{y}px">
        <circle class="ball {run.color.name}" cx={x} cy={y} r="18"/>
      </g>
    }
    if run.length() > 1 {
      (x, y) = place(run.end - 1, columns)
      <text key={run.end} class="run-length {run.color.name}" x={x} y={y}>"{run.length()}"</text>
    }
  }
}

// A rack as a picture of its own, which fills the width that it's given. `ringed` says which
// balls get a ring, and the last `poured` of them stand on trays.
pub view Strip(row: [Color], columns: Int, ringed: [Bool] = [], poured: Int = 0) {
  <svg
    class="strip"
    viewBox="0 0 {columns * cell} {row.size.ceil_div(columns) * cell}"
    role="img"
    aria-label={describe(row)}
  >
    if poured > 0 {
      <Trays start={row.size - poured} end={row.size} columns={columns}/>
    }
    <Rack row={row} columns={columns}/>
    for i, has_ring in ringed key i {
      (x, y) = place(i, columns)
      if has_ring { <circle class="ring" cx={x} cy={y} r="22"/> }
    }
  </svg>
}

// Just the balls, with nothing that would help to count them, even for a screen reader.
pub view BareStrip(row: [Color], columns: Int, sockets: Int) {
  <svg
    class="strip"
    viewBox="0 0 {columns * cell} {sockets.ceil_div(columns) * cell}"
    role="img"
    aria-label={
      if row.is_empty() { describe(row) } else { row.map(color => color.name).join(", ") }
    }
  >
    <Sockets count={sockets} columns={columns}/>
    for i, color in row key i {
      (x, y) = place(i, columns)
      <circle class="ball {color.name}" cx={x} cy={y} r="18"/>
    }
  </svg>
}

// A tray on each shelf, under the balls from `start` up to the one before `end`.
view Trays(start: Int, end: Int, columns: Int) {
  for shelf in start / columns..end.ceil_div(columns) {
    first = max(start, shelf * columns)
    width = (min(end, (shelf + 1) * columns) - first) * cell
    (x, y) = place(first, columns)
    <rect class="tray" x={x - cell / 2 + 1} y={y - 23} width={width - 2} height="46" rx="10"/>
  }
}

view Sockets(count: Int, columns: Int) {
  for i in 0..count {
    (x, y) = place(i, columns)
    <circle class="socket" cx={x} cy={y} r="5"/>
  }
}

// A link that crosses to the next shelf leaves by one edge and comes in by the other.
view Link(index: Int, color: Color, columns: Int) {
  (from_x, from_y) = place(index - 1, columns)
  (x, y) = place(index, columns)

  <path
    class="repeat {color.name}"
    d={if y == from_y { "M{from_x} {y}H{x}" } else { "M{from_x} {from_y}h{cell / 2}M0 {y}H{x}" }}
  />
}

// The page draws this once, for all of its balls to share.
pub view BallPaints() {
  <svg class="paints" aria-hidden="true">
    <radialGradient id="gold-ball" cx="0.35" cy="0.3" r="0.8">
      <stop offset="0" stop-color="#fff0bd"/>
      <stop offset="0.4" stop-color="#f5bd45"/>
      <stop offset="1" stop-color="#b3741a"/>
    </radialGradient>
    <radialGradient id="blue-ball" cx="0.35" cy="0.3" r="0.8">
      <stop offset="0" stop-color="#8dbdff"/>
      <stop offset="0.35" stop-color="#2f72dc"/>
      <stop offset="1" stop-color="#173c8c"/>
    </radialGradient>
  </svg>
}
