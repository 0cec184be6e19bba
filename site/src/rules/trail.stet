// The night trail, where horns, paddles and lamps are put to use.
import ./anatomy { tally }
import ./gene { Gene, Pattern }

// The stops are in the order that they're met. To get past one takes the part that `needs` grows.
pub table Stop | title: Str       | needs: Pattern? {
  gate         | "The gate"       | none
  bramble      | "The bramble"    | :zigzag
  pond         | "The pond"       | :wave
  log          | "The hollow log" | :spot
  moonflower   | "The moonflower" | none
}

pub fn furthest_stop(strand: [Gene]) -> Stop {
  Stop.all.first_where(stop => stop.needs is some(pattern) and tally(strand, pattern, :part) == 0)
    else :moonflower
}
