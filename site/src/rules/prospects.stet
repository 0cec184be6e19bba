// The chances of a brood that's yet to hatch.
import ./advice { chance_for }
import ./breeding { Lineup }
import ./breeds { Breed }
import ./chance { Chance, either }
import ./garden { appetite }
import ./gene { Gene, Strand }

// The chance of the youngster that would wear this strand.
pub fn hatchling_chance(strand: [Gene], wanted: [Breed]) -> Chance {
  chance_for(strand, appetite, wanted)
}

// The chance that at least one of the two young that wear a parent's new strands succeeds.
fn parent_chance(strands: (Strand, Strand), wanted: [Breed]) -> Chance {
  either(hatchling_chance(strands.0, wanted), hatchling_chance(strands.1, wanted))
}

// The chance that at least one of the four succeeds.
pub fn brood_chance(mother: Lineup, father: Lineup, wanted: [Breed]) -> Chance {
  either(parent_chance(mother.outcome(), wanted), parent_chance(father.outcome(), wanted))
}
