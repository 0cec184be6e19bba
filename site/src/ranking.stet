// The adults in order of their chances. That tries every knot of every adult, so it mustn't be
// worked out again after each move.
import ./game
import ./rules/caterpillar { Caterpillar }
import ./rules/prospects

// Stet notices by itself that a list is unchanged only up to some 500 long adults, so `adults`
// stays the very same list for as long as it can.
var known_adults: List<Caterpillar> = []

pub live adults = if @known_adults == game.garden.adults {
  @known_adults
} else {
  game.garden.adults
}

pub live best_first = prospects.ranking(@adults, game.wanted)

task remember_adults {
  restart on game.garden

  if @known_adults != game.garden.adults { @known_adults = game.garden.adults }
}
