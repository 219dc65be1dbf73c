// Checks the one thing that the proofs need of a sample rate: that its filters have the plain
// version's coefficients, and enough headroom.

import parallel
import ../engine/bands { highest_rate, lowest_rate }
import ./plain { has_sound_filters }

fn main() -> u8 {
  rates = List.filled_by(highest_rate - lowest_rate + 1, at => lowest_rate + at)
  if parallel.find_where(rates, rate => not has_sound_filters(rate)) is some(at) {
    Log.line("the filters for {rates[at]} Hz differ from the plain version's, or lack headroom")
    return 1
  }

  Console.print("{rates.size} rates passed")
  0
}
