import random
import ./anatomy { can_walk }
import ./breeding { Lineup }
import ./caterpillar { wild_count }
import ./dice { loaded }
import ./feeding { appetite, outlook }
import ./garden { Garden, Seat }
import ./notation
import ./trade { Crossing }

fn breeds_of(text: Str) -> List<Breed> { Breed.all.filter(it => it.fits(notation.strand(text))) }

expect Breed.all.all(it => breeds_of(it.specimen).has(it))

test "near misses don't count" {
  expect breeds_of("zLB wL sL").is_empty()
  expect breeds_of("zLPP wLPP sLB") == [:unicorn, :paddler, :patchwork]
  expect breeds_of("z.LLL. w.LLL. s.LLB.") == [:spare_boots]
}

// Each row has a strand that only just counts as the breed, and one that only just doesn't.
test "each breed begins where the field guide says" {
  (breed, hit, miss) = each(
    (Breed.spare_boots, "zL wL sLL", "zLB wLP s.L"),
    (Breed.unicorn, "zLP wL sL", "zLB wLP sLP"),
    (Breed.night_light, "zL wL sLP", "zLP wLP sLB"),
    (Breed.paddler, "zL wLP sL", "zLP wLB sLP"),
    (Breed.patchwork, "zL wLP sLP", "zLB wLB sLPP"),
    (Breed.pilgrim, "zLP wLP sLP", "zLPP wLP sLB"),
    (Breed.button, "zL wL sL", "z.L wL sL"),
    (Breed.centipede, "zL wL sLLLLLLL", "zL. wLB sLLLLLLP"),
    (Breed.long_train, "zL wL sL.............", "zL wL sL............"),
    (Breed.stag, "zLPPP wL sL", "zLPPB wLPPP sLPPP"),
    (Breed.galley, "zL wLPPP sL", "zLPPP wLPPB sLPPP"),
    (Breed.chandelier, "zL wL sLPPP", "zLPPP wLPPP sLPPB"),
  )
  expect breeds_of(hit).has(breed) and not breeds_of(miss).has(breed)
}

test "more than enough still counts" {
  expect breeds_of("zLLL wLLL sLLLL.......") == [:spare_boots, :centipede, :long_train]
  expect breeds_of("zLPPPP wLPPPP sLPPPP")
    == [:unicorn, :night_light, :paddler, :patchwork, :pilgrim, :stag, :galley, :chandelier]
}

// How unlike the breed's specimen a strand is.
fn gap(strand: [Gene], goal: [Gene]) -> Int {
  if not can_walk(strand) { return 1000 }
  Pattern.all.sum(pattern => {
    sizes = Int(strand.count(it => it.pattern == pattern)) - goal.count(it => it.pattern == pattern)
    parts = tally(strand, pattern, :part) - tally(goal, pattern, :part)
    sizes.abs() + 3 * parts.abs()
  })
}

fn gap_after(take lineup: Lineup, at: Crossing, goal: [Gene]) -> Int {
  lineup.cross_at(at)
  (first, second) = lineup.outcome()
  min(gap(first, goal), gap(second, goal))
}

// Pairs one of the closest adults with another, and makes the best trades. It often breeds back to
// a wild one, as the hints advise, since an inbred line has nowhere left to slip.
fn hatch_toward(edit garden: Garden, goal: [Gene], edit rng: random.Rng) {
  ranked = garden.adults.sorted_by(it => gap(it.worn, goal)).map(it => it.id)
  garden.choose(:mother, ranked[rng.below(min(ranked.size, 8))], 0)
  mate = if rng.chance(0.3) { rng.below(wild_count) } else { ranked[rng.below(ranked.size)] }
  garden.choose(:father, mate, 0)
  for seat in Seat.all {
    best = garden.lineup(seat).places().min_by(at => gap_after(garden.lineup(seat), at, goal))
      else continue
    garden.cross_at(seat, best)
  }

  garden.hatch()
}

fn rear_toward(edit garden: Garden, egg: Int, goal: [Gene], edit rng: random.Rng) {
  id = garden.young[egg].caterpillar.id
  for leaf in Pattern.all {
    for _ in 0..appetite {
      worn = garden.young[egg].caterpillar.worn
      if tally(worn, leaf, :part) >= tally(goal, leaf, :part) or outlook(worn, leaf) == :risky(1) {
        break
      }

      garden.feed(id, leaf, loaded(rng.below(720)))
    }
  }

  _ = garden.raise(id)
}

test "a simple-minded player can raise each breed from a new garden" {
  set_time_limit(120s)
  breed = Breed.all[each(0..12)]
  goal = notation.strand(breed.specimen)
  var garden = Garden(), rng = random.new(1)
  while garden.first_of(breed) is none {
    expect garden.broods < 60
    hatch_toward(edit garden, goal, edit rng)
    for egg in 0..4 { rear_toward(edit garden, egg, goal, edit rng) }
  }
}
