// A change to the order of a week's runs, which both the moves and the sequencing make.
import random { Rng }

// Exchanges two neighboring groups of runs, start..middle and middle..end. Each keeps its own
// order.
pub data Swap { start: Size, middle: Size, end: Size }

// Picks a swap among `size` runs. Neither group is empty.
pub fn Swap.pick(edit rng: Rng, size: Size) -> Swap {
  require size >= 2

  start = rng.below(size - 1)
  middle = rng.between(start + 1, size - 1)
  Swap { start, middle, end: rng.between(middle + 1, size) }
}

pub fn Swap.apply(self, edit runs: [Size]) { runs[@start..@end].rotate_left(@middle - @start) }
