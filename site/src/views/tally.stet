import ../rules/balls { Color }

// The counts that go under a rack. They're worked out from the row itself, and are never stored.
pub view Tally(row: [Color]) {
  <dl class="tally">
    <div><dt>"Repeats"</dt><dd>"{balls.repeats(row)}"</dd></div>
    <div><dt>"Switches"</dt><dd>"{balls.switches(row)}"</dd></div>
    <div><dt>"Longest run"</dt><dd>"{balls.longest_run(row)}"</dd></div>
  </dl>
}
