import random
import ./advice { played_chance, random_strand }
import ./chance { odds }
import ./notation { strand }

fn adult_with(worn: Strand, carried: Strand) -> Caterpillar {
  Caterpillar { id: 9, name: "Odd", worn, carried }
}

fn best_knot(worn: Str, carried: Str, breed: Breed) -> ((Size, Size)?, Chance) {
  best = prospect(adult_with(strand(worn), strand(carried)), [breed])
  (best.knot.map(at => (at.top, at.bottom)), best.chance)
}

test best_knot {
  "z.L. w.L. sL", "z.L. w.L. sL", :unicorn       => (some((1, 2)), odds(1, 2))
  "z.LL. w.L. sL", "z.LL. w.L. sL", :unicorn     => (some((1, 2)), odds(7, 9))
  "z.LLL. w.L. sL", "z.LLL. w.L. sL", :unicorn   => (some((1, 1)), odds(77, 81))
  "z.LL. w.L. sL", "zL w.L. s.LL.", :night_light => (some((4, 1)), odds(1, 2))
  "z.LL. w.L. sL", "zL w.L. s.LL.", :paddler     => (some((5, 3)), odds(1, 2))
  "z.L. w.L. sL", "z.L. w.L. sL", :stag          => (some((1, 1)), 0)
  "zLP wPL sL", "z.. w.P sP", :unicorn           => (none, certain)
}

// The model tries every knot, in the order of the rule for equals.
test "the best knot agrees with trying each one, and playing out every meal" {
  set_time_limit(120s)
  var rng = random.new(each(0..20))
  adult = adult_with(random_strand(edit rng, 3), random_strand(edit rng, 3))
  wanted = Breed.all.filter(it => it != :spare_boots and rng.chance(0.3))
  var lineup = Lineup(adult, 0)
  var best = Prospect { adult, knot: lineup.crossing, chance: 0 }
  knots = lineup.places().sorted_by(at => ((Int(at.top) - at.bottom).abs(), at.top, at.bottom))
  for i in 0..max(knots.size, 1) {
    if knots.get(i) is some(at) { lineup.cross_at(at) }
    (gold, teal) = lineup.outcome()
    chance = either(played_chance(gold, 3, wanted), played_chance(teal, 3, wanted))
    if i == 0 or chance > best.chance { best = Prospect { adult, knot: lineup.crossing, chance } }
  }

  expect prospect(adult, wanted) == best
}

test "adults whose chances are shown alike are still ranked by the exact ones" {
  (unlikely, less_likely) = (strand("zLLLLB wLLLLLB sLLLLLB"), strand("zLLLLLB wLLLLLB sLLLLLB"))
  whole = strand("s.")
  ranked = ranking([adult_with(less_likely, whole), adult_with(unlikely, whole)], [Breed.pilgrim])
  expect ranked.map(it => it.chance) == [odds(1, 180), odds(1, 216)]
}
