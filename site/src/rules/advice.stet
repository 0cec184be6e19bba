// A youngster's chance of becoming one of the wanted breeds, and how to feed it for that.
import ./anatomy { Census, Growths }
import ./breeds { Breed }
import ./chance { Chance, ways }
import ./garden { appetite }
import ./gene { Gene, Pattern }

// How many more leaves a youngster can eat.
pub type Room = Int where 0 <= it <= appetite

pub type Advice = raise | feed(Pattern)

// The chance that it ends up fit to raise as a wanted breed, if it's fed as well as possible.
pub fn chance_for(strand: [Gene], room: Room, wanted: [Breed]) -> Chance {
  as_chance(lucky_ways(Census(strand), room, wanted), room)
}

// Returns none if it has no chance.
pub fn advice_for(strand: [Gene], room: Room, wanted: [Breed]) -> Advice? {
  census = Census(strand)
  best = chance_for(strand, room, wanted)
  if best == 0 { return none }
  if is_wanted(census, wanted) { return :raise }
  for meals in 1..=room {
    for leaf in Pattern.all {
      if as_chance(lucky_ways_after(leaf, census, meals, wanted), meals) == best {
        return :feed(leaf)
      }
    }
  }

  panic("some leaf gives the best chance")
}

fn is_wanted(census: Census, wanted: [Breed]) -> Bool { wanted.any(it => it.fits_census(census)) }

// Counts the ways for `room` meals to go that end in success, with the best leaf at each.
pub fn lucky_ways(census: Census, room: Room, wanted: [Breed]) -> Int {
  // No leaf gives legs back.
  if census.zigzag.legs == 0 or census.wave.legs == 0 or census.spot.legs == 0 { return 0 }
  if is_wanted(census, wanted) { return ways.pow(room) }
  if room == 0 { return 0 }

  var best = 0
  for leaf in Pattern.all {
    best = max(best, lucky_ways_after(leaf, census, room, wanted))
  }

  best
}

// The same, for a walker whose next meal is this leaf.
fn lucky_ways_after(leaf: Pattern, census: Census, room: Room, wanted: [Breed]) -> Int {
  Growths { legs, buds, parts } = census.of(leaf)
  budded = census.replacing(leaf, Growths { legs: legs - 1, buds: buds + 1, parts })
  var lucky = legs * lucky_ways(budded, room - 1, wanted)
  if buds > 0 {
    finished = census.replacing(leaf, Growths { legs, buds: buds - 1, parts: parts + 1 })
    lucky += buds * lucky_ways(finished, room - 1, wanted)
  }

  lucky * (ways / (legs + buds))
}

fn as_chance(lucky: Int, meals: Room) -> Chance { chance.certain / ways.pow(meals) * lucky }
