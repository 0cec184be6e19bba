// The night trail, where horns, paddles and lamps are put to use.
import ./anatomy { has_gene, tally }
import ./gene { Gene, Pattern }

// The stops are in the order that they're met. To get past one takes the part that `needs` grows.
pub table Stop | title: Str       | needs: Pattern? {
  gate         | "The gate"       | none
  bramble      | "The bramble"    | :zigzag
  pond         | "The pond"       | :wave
  log          | "The hollow log" | :spot
  moonflower   | "The moonflower" | none
}

pub fn furthest_stop(strand: [Gene]) -> Stop {
  // A horn gets it past the bramble, then a paddle past the pond, and then a lamp past the log.
  claim result != :gate
  claim (Int(result) > Int(Stop.bramble)) == has_gene(strand, :zigzag, :part)
  claim (Int(result) > Int(Stop.pond))
    == (has_gene(strand, :zigzag, :part) and has_gene(strand, :wave, :part))
  claim (result == :moonflower) == every pattern: Pattern { has_gene(strand, pattern, :part) }

  Stop.all.first_where(stop => stop.needs is some(pattern) and tally(strand, pattern, :part) == 0)
    else :moonflower
}
