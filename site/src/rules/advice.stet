// A youngster's chance of becoming one of the wanted breeds, and how to feed it for that.
import ./anatomy { Census }
import ./breeds { Breed }
import ./chance { Chance, ways }
import ./garden { appetite }
import ./gene { Gene, Pattern }

// How many more leaves a youngster can eat.
pub type Room = Int where 0 <= it <= appetite

pub type Advice = raise | feed(Pattern)

// The chance that it ends up fit to raise as a wanted breed, if it's fed as well as possible.
pub fn chance_for(strand: [Gene], room: Room, wanted: [Breed]) -> Chance {
  as_chance(lucky_ways(Census(strand), room, wanted), room)
}

// Returns none if it has no chance.
pub fn advice_for(strand: [Gene], room: Room, wanted: [Breed]) -> Advice? {
  census = Census(strand)
  best = chance_for(strand, room, wanted)
  if best == 0 { return none }
  if is_wanted(census, wanted) { return :raise }
  for meals in 1..=room {
    for leaf in Pattern.all {
      if as_chance(lucky_ways_after(leaf, census, meals, wanted), meals) == best {
        return :feed(leaf)
      }
    }
  }

  panic("some leaf gives the best chance")
}

fn is_wanted(census: Census, wanted: [Breed]) -> Bool { wanted.any(it => it.fits_census(census)) }

// Counts the ways for `room` meals to go that end in success, with the best leaf at each.
fn lucky_ways(census: Census, room: Room, wanted: [Breed]) -> Int {
  // No leaf gives legs back.
  if census.zigzag.legs == 0 or census.wave.legs == 0 or census.spot.legs == 0 { return 0 }
  if is_wanted(census, wanted) { return ways.pow(room) }
  if room == 0 { return 0 }

  var best = 0
  for leaf in Pattern.all {
    best = max(best, lucky_ways_after(leaf, census, room, wanted))
  }

  best
}

// The same, for a walker whose next meal is this leaf.
fn lucky_ways_after(leaf: Pattern, census: Census, room: Room, wanted: [Breed]) -> Int {
  (legs, buds) = (census.of(leaf).legs, census.of(leaf).buds)
  var lucky = legs * lucky_ways(with_legs_smudged(census, leaf), room - 1, wanted)
  if buds > 0 {
    lucky += buds * lucky_ways(with_bud_smudged(census, leaf), room - 1, wanted)
  }

  lucky * (ways / (legs + buds))
}

fn with_legs_smudged(take census: Census, leaf: Pattern) -> Census {
  census.of(leaf).legs -= 1
  census.of(leaf).buds += 1
  census
}

fn with_bud_smudged(take census: Census, leaf: Pattern) -> Census {
  census.of(leaf).buds -= 1
  census.of(leaf).parts += 1
  census
}

fn as_chance(lucky: Int, meals: Room) -> Chance { chance.certain / ways.pow(meals) * lucky }
