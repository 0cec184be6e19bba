// A youngster's chance of becoming one of the wanted breeds, and how to feed it for that.
import ./anatomy { Census, Growths }
import ./best_feeding {
  all_win, has_all_legs, can_raise_as, lost_legs_never_win, meal_by_census, winning_ways,
  winning_ways_after,
}
import ./breeds { Breed, census_tells_breed }
import ./chance { Chance, ways }
import ./feeding { Room }
import ./gene { Pattern, Strand }

pub type Advice = raise | feed(Pattern)

// The chance that it ends up fit to raise as a wanted breed, if it's fed as well as possible.
pub fn chance_for(strand: Strand, room: Room, wanted: [Breed]) -> Chance {
  claim result == share(winning_ways(strand, room, wanted), room)

  as_chance(lucky_ways(Census(strand), room, wanted), room)
}

// Returns none if it has no chance.
pub fn advice_for(strand: Strand, room: Room, wanted: [Breed]) -> Advice? {
  claim (result is none) == (winning_ways(strand, room, wanted) == 0)
  claim (result is some(:raise)) == can_raise_as(strand, wanted)

  // The leaf gives the best chance there is. No other does so in fewer meals, or in as few and
  // further left.
  claim if result is some(:feed(advised)) {
    any needed in 1..=room {
      does_best(advised, needed, strand, room, wanted) and every fewer in 1..=needed {
        every other: Pattern {
          if fewer < needed or Int(other) < Int(advised) {
            not does_best(other, fewer, strand, room, wanted)
          }
        }
      }
    }
  }

  proof census_does_tell(strand, room, wanted)
  census = Census(strand)
  best = chance_for(strand, room, wanted)
  if best == 0 { return none }
  if is_wanted(census, wanted) { return :raise }
  for meals in 1..=room {
    for left, leaf in Pattern.all {
      invariant every fewer in 1..=meals {
        every other: Pattern {
          if fewer < meals or Int(other) < left {
            not does_best(other, fewer, strand, room, wanted)
          }
        }
      }

      if as_chance(lucky_ways_after(leaf, census, meals, wanted), meals) == best {
        return :feed(leaf)
      }
    }
  }

  panic("some leaf gives the best chance")
}

// Whether starting with this leaf, and stopping within `meals`, does as well as anything could.
spec fn does_best(leaf: Pattern, meals: Int, strand: Strand, room: Room, wanted: [Breed]) -> Bool {
  share(winning_ways_after(leaf, strand, meals, wanted), meals)
    == share(winning_ways(strand, room, wanted), room)
}

fn is_wanted(census: Census, wanted: [Breed]) -> Bool { wanted.any(it => it.fits_census(census)) }

// Counts the ways for `room` meals to go that end in success, with the best leaf at each.
pub fn lucky_ways(census: Census, room: Room, wanted: [Breed]) -> Int {
  claim all_win(census, room, wanted, result)

  prove every strand: Strand {
    if Census(strand) == census { census_tells_all(strand, room, wanted) }
  } by {
    census_does_tell(strand, room, wanted)
  }

  if not census.can_walk() { return 0 }
  if is_wanted(census, wanted) { return ways.pow(room) }
  if room == 0 { return 0 }
  max(
    lucky_ways_after(:zigzag, census, room, wanted),
    max(
      lucky_ways_after(:wave, census, room, wanted),
      lucky_ways_after(:spot, census, room, wanted),
    ),
  )
}

// The same, for a walker whose next meal is this leaf.
fn lucky_ways_after(leaf: Pattern, census: Census, room: Room, wanted: [Breed]) -> Int {
  proved require room >= 1 and census.can_walk()
  claim every strand: Strand {
    if Census(strand) == census { winning_ways_after(leaf, strand, room, wanted) == result }
  }

  Growths { legs, buds, parts } = census.of(leaf)
  budded = census.replacing(leaf, Growths { legs: legs - 1, buds: buds + 1, parts })
  finished = census.replacing(leaf, Growths { legs, buds: buds - 1, parts: parts + 1 })
  by_legs = lucky_ways(budded, room - 1, wanted)
  by_bud = if buds > 0 { lucky_ways(finished, room - 1, wanted) } else { 0 }
  lucky = (legs * by_legs + buds * by_bud) * (ways / (legs + buds))
  prove every strand: Strand {
    if Census(strand) == census { winning_ways_after(leaf, strand, room, wanted) == lucky }
  } by {
    meal_by_census(leaf, strand, room, wanted, budded, by_legs, finished, by_bud)
  }

  lucky
}

fn as_chance(lucky: Int, meals: Room) -> Chance {
  claim result == share(lucky, meals) and (result == 0) == (lucky == 0)

  chance.certain / ways.pow(meals) * lucky
}

// The chance of one of this many of the ways for those meals to go.
spec fn share(lucky: Int, meals: Int) -> Int {
  if meals == 0 { return lucky * chance.certain }
  if meals == 1 { return lucky * (chance.certain / ways) }
  if meals == 2 {
    lucky * (chance.certain / ways / ways)
  } else {
    lucky * (chance.certain / ways / ways / ways)
  }
}

spec fn census_tells_all(strand: Strand, room: Room, wanted: [Breed]) -> Bool {
  census = Census(strand)
  can_raise_as(strand, wanted)
      == (census.can_walk() and any breed in wanted { breed.fits_census(census) })
    and (census.can_walk() or winning_ways(strand, room, wanted) == 0)
}

proof fn census_does_tell(strand: Strand, room: Room, wanted: [Breed]) {
  claim census_tells_all(strand, room, wanted)

  prove every breed in wanted { breed.fits_census(Census(strand)) == breed.fits(strand) } by {
    census_tells_breed(breed, strand)
  }

  prove Census(strand).can_walk() == has_all_legs(strand)

  if not has_all_legs(strand) { lost_legs_never_win(strand, room, wanted) }
}
