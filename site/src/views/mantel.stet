// The latest urns in miniature, which fill a shelf on the way to the mirror.
import ../rules/intuition { urns_needed }
import ../rules/round { Round }
import ./amphora

pub const tick = "M-32 104l22 24l42-48"
pub const cross = "M-25 80l50 50m0-50l-50 50"

pub view Mantel(rounds: [Round]) {
  first = max(rounds.size - urns_needed, 0)

  <div class="mantel">
    for i in first..first + urns_needed {
      if rounds.get(i) is some(round) {
        <svg
          viewBox="-80 0 160 200"
          role="img"
          aria-label="Urn {i + 1}: {round.verdict().title}"
          data-tip="Urn {i + 1}: {round.verdict().title}"
        >
          <path class="opened" class.sensible={round.verdict().is_sensible} d={amphora.body}/>
          <path class="mark" d={if round.is_right() { tick } else { cross }}/>
        </svg>
      } else {
        <svg viewBox="-80 0 160 200" aria-hidden="true"><path d={amphora.body}/></svg>
      }
    }
  </div>
}
