import json
import random
import ../helpers/gardens {
  bobbin, burdock, first_brood, mallow, pip, quince, renamed, sorrel, teasel, with_raised,
}
import ./dice { loaded }
import ./repeats { is_same_gene }

// For helpers/gardens.tests, since only this file may write a garden's fields. A strand that's left
// out stays as it was.
pub fn give_strands(edit garden: Garden, egg: Int, worn: Strand? = none, carried: Strand? = none) {
  was = garden.young[egg].caterpillar
  caterpillar = Caterpillar { ..was, worn: worn else was.worn, carried: carried else was.carried }
  garden.young[egg] = Youngster { caterpillar }
}

fn names(garden: Garden) -> List<Text> { garden.adults.map(it => it.name) }

test "a youngster is raised just once, and only if it can walk" {
  var garden = first_brood()
  for id in [pip, pip, mallow] { _ = garden.raise(id) }
  expect names(garden) == ["Pip", "Burdock", "Sorrel", "Teasel"]
}

test "a youngster eats three leaves at most" {
  var garden = first_brood()
  for _ in 0..4 { garden.feed(pip, :zigzag, loaded(0)) }
  expect garden.young[0].smudged == [1, 1, 2]
}

test "an adult no longer changes" {
  var garden = first_brood()
  _ = garden.raise(pip)
  garden.feed(pip, :zigzag, loaded(0))
  expect garden.adult(pip) == garden.young[0].caterpillar
}

test "choosing the father as the mother swaps the two" {
  var garden = Garden()
  garden.choose(:mother, sorrel, 0)
  expect (garden.mother.parent.name, garden.father.parent.name) == ("Sorrel", "Burdock")
}

test "neither a wild one nor a chosen parent can be let go" {
  var garden = first_brood()
  _ = garden.raise(pip)
  garden.choose(:father, pip, 0)
  for id in [teasel, pip] { garden.release(id) }
  expect garden.adults.size == 4
  garden.choose(:father, sorrel, 0)
  garden.release(pip)
  expect names(garden) == ["Burdock", "Sorrel", "Teasel"]
}

// So of the genes of one pattern, at most one is an original, and the rest say where they began.
test "over many generations, no repeat goes unmarked" {
  var garden = Garden(), rng = random.new(each(0..5))
  for _ in 0..40 {
    for seat in Seat.all {
      garden.choose(seat, garden.adults[rng.below(min(garden.adults.size, 6))].id, rng.below(1000))
    }

    garden.hatch()
    for youngster in copy garden.young {
      child = youngster.caterpillar
      expect child.worn.all(gene => child.worn.count(it => is_same_gene(it, gene)) == 1)
      if rng.chance(0.3) {
        garden.feed(child.id, Pattern.all[rng.below(3)], loaded(rng.below(1000)))
      }

      _ = garden.raise(child.id)
    }

    expect json.try_decode<Garden>(json.encode(garden)) == garden
  }

  expect garden.adults.any(adult => adult.worn.size > 10)
}

fn names_shown(garden: Garden) -> List<Text> { garden.everyone().map(it => garden.name_of(it)) }

test "an adult can be renamed again and again, and an empty name undoes it all" {
  var garden = with_raised([pip, quince])
  for name in ["Sir Boots", "Pip", "Marmalade Sunset"] {
    garden = renamed(garden, pip, name)
    expect names_shown(garden) == ["Mallow", "Tansy", "Quince", name, "Burdock", "Sorrel", "Teasel"]
    expect garden.name_of_parent("Pip") == name
    expect json.try_decode<Garden>(json.encode(garden)) == garden
  }

  expect renamed(garden, pip, "   ") == with_raised([pip, quince])
}

test "a wild one, a youngster, one that's gone and one that's yet to hatch can't be renamed" {
  var garden = with_raised([pip, quince])
  garden.release(pip)
  expect renamed(garden, each(burdock, sorrel, teasel, pip, mallow, bobbin), "Sir Boots") == garden
}

test "two adults can trade names, and each is still known as the parent that it was" {
  garden = renamed(renamed(with_raised([pip, quince]), pip, "Quince"), quince, "Pip")
  expect names_shown(garden)[2..4] == ["Pip", "Quince"]
  expect (garden.name_of_parent("Pip"), garden.name_of_parent("Quince")) == ("Quince", "Pip")
}

test "a name outlasts its adult, and isn't handed on when the names start again" {
  var garden = renamed(with_raised([pip, quince]), pip, "Sir Boots")
  garden.release(pip)
  while garden.broods < 12 { garden.hatch() }
  expect names_shown(garden)[0] == "Pip 2" and garden.name_of_parent("Pip 2") == "Pip 2"
  expect garden.name_of_parent("Pip") == "Sir Boots"
}
