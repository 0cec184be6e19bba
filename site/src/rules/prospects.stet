// The chances of a brood that's yet to hatch, and the knots and parents that make them best.
import ./advice { chance_for, lucky_ways }
import ./anatomy { Census }
import ./breeding { Lineup }
import ./breeds { Breed }
import ./caterpillar { Caterpillar }
import ./chance { Chance, certain, either, ways }
import ./garden { appetite }
import ./gene { Gene }
import ./trade { Crossing, can_cross, crossings, trade }

// The chance of the youngster that would wear this strand.
pub fn hatchling_chance(strand: [Gene], wanted: [Breed]) -> Chance {
  chance_for(strand, appetite, wanted)
}

// The chance that at least one of the two young that wear a parent's new strands succeeds.
fn parent_chance(first: [Gene], second: [Gene], wanted: [Breed]) -> Chance {
  // `either` gives the same, but its division is too slow in a browser to do at every knot.
  certain - unlucky_ways(first, wanted) * unlucky_ways(second, wanted)
}

fn unlucky_ways(strand: [Gene], wanted: [Breed]) -> i128 {
  ways.pow(appetite) - lucky_ways(Census(strand), appetite, wanted)
}

// The chance that at least one of the four succeeds.
pub fn brood_chance(mother: Lineup, father: Lineup, wanted: [Breed]) -> Chance {
  (hers, his) = (mother.outcome(), father.outcome())
  either(parent_chance(hers.0, hers.1, wanted), parent_chance(his.0, his.1, wanted))
}

// An adult at its best knot. It has none only if its strands can't cross.
pub data Prospect { adult: Caterpillar, knot: Crossing?, chance: Chance }

pub fn prospect(adult: Caterpillar, wanted: [Breed]) -> Prospect {
  best = crossings(adult.worn, adult.carried)
    .map(at => (at, chance_at(adult, at, wanted)))
    .min_by(((at, chance)) => (-chance, at.slip().abs(), at.top, at.bottom))
  if best is some((at, chance)) { return Prospect { adult, knot: at, chance } }
  Prospect { adult, knot: none, chance: parent_chance(adult.worn, adult.carried, wanted) }
}

fn chance_at(adult: Caterpillar, knot: Crossing, wanted: [Breed]) -> Chance {
  proved require can_cross(adult.worn, adult.carried, knot)

  (first, second) = trade(adult.worn, adult.carried, knot)
  parent_chance(first, second, wanted)
}

// Lists the adults at their best knots, best first, and equals in the order that they came in.
pub fn ranking(adults: [Caterpillar], wanted: [Breed]) -> List<Prospect> {
  adults.map(it => prospect(it, wanted)).sorted_by(it => -it.chance)
}
