import ../rules/balls { Color, runs }

// Runs of this length or longer share the last bar.
const last_bar = 7

// How many runs there are of each length. The scale is the same for every row, so that two can be
// compared.
pub view RunBars(row: [Color]) {
  lengths = runs(row).map(run => min(run.length(), last_bar))

  <figure>
    <dl class="run-bars">
      for length in 1..=last_bar {
        count = lengths.count(other => other == length)
        <div>
          <dt>
            if length == last_bar { "{length}+" } else { "{length}" }
          </dt>
          <dd style.--count="{count}">"{count}"</dd>
        </div>
      }
    </dl>
    <figcaption class="muted">"How many runs there are of each length"</figcaption>
  </figure>
}
