// How streaky real randomness is.

// The chance that `count` fair balls have a run of at least `length` somewhere in them.
pub fn chance_of_run(length: Int, count: Int) -> F64 {
  require length >= 1 and count >= 1

  // Item i is the chance that the row so far ends in a run of i + 1. The last item instead collects
  // every row that has reached `length`, whatever came after.
  var ending = List.filled(length, 0.0)
  ending[0] = 1.0
  for _ in 1..count {
    var next = List.filled(length, 0.0)
    next[length - 1] = ending[length - 1]
    for i in 0..length - 1 {
      next[0] += ending[i] / 2.0
      next[i + 1] += ending[i] / 2.0
    }

    ending = next
  }

  ending[length - 1]
}
