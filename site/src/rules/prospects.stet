// The chances of a brood that's yet to hatch, and the knots and parents that make them best.
import ./advice { chance_for, lucky_ways }
import ./anatomy { Census }
import ./best_feeding { winning_ways }
import ./breeding { Lineup }
import ./breeds { Breed }
import ./caterpillar { Caterpillar }
import ./chance { Chance, certain, either, ways }
import ./feeding { appetite }
import ./gene { Strand }
import ./trade { Crossing, can_cross, crossings, trade }

// The chance of the youngster that would wear this strand.
pub fn hatchling_chance(strand: Strand, wanted: [Breed]) -> Chance {
  chance_for(strand, appetite, wanted)
}

// The chance that at least one of the two young that wear a parent's new strands succeeds.
fn parent_chance(first: Strand, second: Strand, wanted: [Breed]) -> Chance {
  spec all = ways.power(appetite)
  claim certain - result
    == (all - winning_ways(first, appetite, wanted))
      * (all - winning_ways(second, appetite, wanted))

  // `either` gives the same, but its division is too slow in a browser to do at every knot.
  certain - unlucky_ways(first, wanted) * unlucky_ways(second, wanted)
}

fn unlucky_ways(strand: Strand, wanted: [Breed]) -> i128 {
  ways.pow(appetite) - lucky_ways(Census(strand), appetite, wanted)
}

// The chance that at least one of the four succeeds.
pub fn brood_chance(mother: Lineup, father: Lineup, wanted: [Breed]) -> Chance {
  either(lineup_chance(mother, wanted), lineup_chance(father, wanted))
}

pub fn lineup_chance(lineup: Lineup, wanted: [Breed]) -> Chance {
  (first, second) = lineup.outcome()
  parent_chance(first, second, wanted)
}

// An adult at its best knot. It has none only if its strands can't cross.
pub data Prospect { adult: Caterpillar, knot: Crossing?, chance: Chance }

pub spec fn is_at_best(best: Prospect, wanted: [Breed]) -> Bool {
  (adult, worn, carried) = (best.adult, best.adult.worn, best.adult.carried)
  if best.knot is some(knot) {
    can_cross(worn, carried, knot)
      and best.chance == chance_at(adult, knot, wanted)
      and every other: Crossing {
        if can_cross(worn, carried, other) {
          chance = chance_at(adult, other, wanted)
          chance < best.chance or (chance == best.chance and not wins_tie(other, knot))
        }
      }
  } else {
    best.chance == parent_chance(worn, carried, wanted)
      and every other: Crossing { not can_cross(worn, carried, other) }
  }
}

// The smaller slip wins, then the knot nearer the head of the worn strand, and then of the carried.
spec fn wins_tie(a: Crossing, b: Crossing) -> Bool {
  (a_slip, b_slip) = ((a.top - a.bottom).abs(), (b.top - b.bottom).abs())
  if a_slip != b_slip {
    a_slip < b_slip
  } else if a.top != b.top {
    a.top < b.top
  } else {
    a.bottom < b.bottom
  }
}

pub fn prospect(adult: Caterpillar, wanted: [Breed]) -> Prospect {
  claim result.adult == adult and is_at_best(result, wanted)

  best = crossings(adult.worn, adult.carried)
    .map(at => (at, chance_at(adult, at, wanted)))
    .min_by(((at, chance)) => (-chance, at.slip().abs(), at.top, at.bottom))
  if best is some((at, chance)) { return Prospect { adult, knot: at, chance } }
  Prospect { adult, knot: none, chance: parent_chance(adult.worn, adult.carried, wanted) }
}

fn chance_at(adult: Caterpillar, knot: Crossing, wanted: [Breed]) -> Chance {
  proved require can_cross(adult.worn, adult.carried, knot)

  (first, second) = trade(adult.worn, adult.carried, knot)
  parent_chance(first, second, wanted)
}

// Lists the adults at their best knots, best first, and equals in the order that they came in.
pub fn ranking(adults: [Caterpillar], wanted: [Breed]) -> List<Prospect> {
  claim is_permutation(result.map(it => it.adult), adults)
  claim every it in result { is_at_best(it, wanted) }
  claim every later in 0..result.size {
    every earlier in 0..later { result[earlier].chance >= result[later].chance }
  }

  claim every later in 0..result.size {
    every earlier in 0..later {
      if result[earlier].chance == result[later].chance {
        any j in 0..adults.size {
          adults[j] == result[later].adult and any i in 0..j { adults[i] == result[earlier].adult }
        }
      }
    }
  }

  adults.map(it => prospect(it, wanted)).sorted_by(it => -it.chance)
}

// However an adult's strands are lined up, they do no better than at its best knot.
pub proof fn no_knot_does_better(best: Prospect, lineup: Lineup, wanted: [Breed]) {
  require is_at_best(best, wanted) and lineup.parent == best.adult
  claim lineup_chance(lineup, wanted) <= best.chance
  claim if lineup.crossing == best.knot { lineup_chance(lineup, wanted) == best.chance }

  if lineup.crossing is some(at) {
    prove chance_at(best.adult, at, wanted) == lineup_chance(lineup, wanted)
  } else {
    prove every at: Crossing { not lineup.places().has(at) }
    prove best.knot is none
  }
}

// So the two best parents make the best brood.
pub proof fn better_parents_make_a_better_brood(
  a: Chance,
  b: Chance,
  better_a: Chance,
  better_b: Chance,
) {
  require a <= better_a and b <= better_b
  claim either(a, b) <= either(better_a, better_b) and either(b, a) <= either(better_a, better_b)

  prove (certain - better_a) * (certain - better_b) <= (certain - a) * (certain - b)
}

pub proof fn two_best(adults: [Caterpillar], ranked: [Prospect], wanted: [Breed]) {
  require ranked.size >= 2 and is_permutation(ranked.map(it => it.adult), adults)
  require every i, adult in adults {
    every j in 0..i { adults[j].id != adult.id }
  }

  require every it in ranked { is_at_best(it, wanted) }
  require every later in 0..ranked.size {
    every earlier in 0..later { ranked[earlier].chance >= ranked[later].chance }
  }

  claim adults.has(ranked[0].adult) and adults.has(ranked[1].adult)
  claim ranked[0].adult.id != ranked[1].adult.id
  claim every other: Lineup {
    if adults.has(other.parent) {
      lineup_chance(other, wanted)
        <= ranked[if other.parent == ranked[0].adult { 0 } else { 1 }].chance
    }
  } by {
    if ranked.find_where(it => it.adult == other.parent) is some(place) {
      no_knot_does_better(ranked[place], other, wanted)
    }
  }
}
