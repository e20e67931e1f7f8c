// The player's idea of fairness, as the mirror reads it.
import ./guess_reading { fair_rate, fair_repeats }
import ./round { Round }
import ./row_reading { Sample, sample }
import ./rows { Row }

pub const urns_needed = 10

pub type Source = guesses | rows(Sample)

// `rate` is the repeat rate that looks fair to the player, and `repeats` is how many the mirror's
// row has.
pub type Reading { pub readonly source: Source, pub readonly rate: F64, pub readonly repeats: Int }

// Once there's a finished row, the guesses play no part.
pub fn Reading.new(rounds: [Round], finished: [Row]) -> Reading {
  claim match sample(finished) {
    some(latest) => result.source == :rows(latest) and result.repeats == latest.average()
    none => result.source == :guesses and result.repeats == fair_repeats(rounds)
  }

  match sample(finished) {
    some(latest) => Reading {
      source: :rows(latest),
      rate: latest.rate(),
      repeats: latest.average(),
    }
    none => Reading { source: :guesses, rate: fair_rate(rounds), repeats: fair_repeats(rounds) }
  }
}
