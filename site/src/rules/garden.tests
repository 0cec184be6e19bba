import json
import random
import ./dice { loaded }
import ./gene { Gene }
import ./nickname { read_name }
import ./notation
import ./repeats { is_same_gene }

const pip = 3
const mallow = 4
const quince = 5

fn first_brood() -> Garden {
  var garden = Garden()
  garden.hatch()
  garden
}

// A first brood in which Pip has these strands, in notation.stet's letters.
pub fn with_young_pip(worn: Str, carried: Str) -> Garden {
  var garden = first_brood()
  was = garden.young[0].caterpillar
  garden.young[0] = Youngster {
    caterpillar: Caterpillar { ..was, worn: all_wild(worn), carried: all_wild(carried) },
  }

  garden
}

// A first brood in which Pip wears these genes, and none of them is a copy.
pub fn with_original_pip(worn: Str) -> Garden {
  var garden = first_brood()
  was = garden.young[0].caterpillar
  garden.young[0] = Youngster { caterpillar: Caterpillar { ..was, worn: notation.strand(worn) } }
  garden
}

// A first brood whose four young wear these strands.
pub fn with_young(worn: [Text]) -> Garden {
  var garden = first_brood()
  for egg, genes in worn {
    was = garden.young[egg].caterpillar
    garden.young[egg] = Youngster { caterpillar: Caterpillar { ..was, worn: all_wild(genes) } }
  }

  garden
}

pub fn with_mother_pip(worn: Str, carried: Str) -> Garden {
  var garden = with_young_pip(worn, carried)
  _ = garden.raise(pip)
  garden.choose(:mother, pip, 0)
  garden
}

// The mother is Pip, unfed, and carries the same strand that it wears.
pub fn with_mother_twice_pip() -> Garden {
  var garden = first_brood()
  was = garden.young[0].caterpillar
  garden.young[0] = Youngster { caterpillar: Caterpillar { ..was, carried: was.worn } }
  _ = garden.raise(pip)
  garden.choose(:mother, pip, 0)
  garden
}

// In a garden, no two genes on a strand have the same past.
fn all_wild(text: Str) -> Strand {
  genes = notation.strand(text)
  List.filled_by(genes.size, i => Gene { ..genes[i], history: [:wild(i)] })
}

fn names(garden: Garden) -> List<Text> { garden.adults.map(it => it.name) }

test "a youngster is raised just once, and only if it can walk" {
  var garden = first_brood()
  for id in [pip, pip, mallow] { _ = garden.raise(id) }
  expect names(garden) == ["Pip", "Burdock", "Sorrel", "Teasel"]
}

test "a youngster eats three leaves at most" {
  var garden = first_brood()
  for _ in 0..4 { garden.feed(pip, :zigzag, loaded(0)) }
  expect garden.young[0].smudged == [1, 1, 2]
}

test "an adult no longer changes" {
  var garden = first_brood()
  _ = garden.raise(pip)
  garden.feed(pip, :zigzag, loaded(0))
  expect garden.adult(pip) == garden.young[0].caterpillar
}

test "choosing the father as the mother swaps the two" {
  var garden = Garden()
  garden.choose(:mother, 1, 0)
  expect (garden.mother.parent.name, garden.father.parent.name) == ("Sorrel", "Burdock")
}

test "neither a wild one nor a chosen parent can be let go" {
  var garden = first_brood()
  _ = garden.raise(pip)
  garden.choose(:father, pip, 0)
  for id in [2, pip] { garden.release(id) }
  expect garden.adults.size == 4
  garden.choose(:father, 1, 0)
  garden.release(pip)
  expect names(garden) == ["Burdock", "Sorrel", "Teasel"]
}

// So of the genes of one pattern, at most one is an original, and the rest say where they began.
test "over many generations, no repeat goes unmarked" {
  var garden = Garden(), rng = random.new(each(0..5))
  for _ in 0..40 {
    for seat in Seat.all {
      garden.choose(seat, garden.adults[rng.below(min(garden.adults.size, 6))].id, rng.below(1000))
    }

    garden.hatch()
    for youngster in copy garden.young {
      child = youngster.caterpillar
      expect child.worn.all(gene => child.worn.count(it => is_same_gene(it, gene)) == 1)
      if rng.chance(0.3) {
        garden.feed(child.id, Pattern.all[rng.below(3)], loaded(rng.below(1000)))
      }

      _ = garden.raise(child.id)
    }

    expect json.try_decode<Garden>(json.encode(garden)) == garden
  }

  expect garden.adults.any(adult => adult.worn.size > 10)
}

// The branch has an adult for each of these, newest first, that both wears and carries it.
pub fn with_adults(strands: [Text]) -> Garden {
  var garden = Garden()
  for genes in strands {
    garden.hatch()
    was = garden.young[0].caterpillar
    garden.young[0] = Youngster {
      caterpillar: Caterpillar { ..was, worn: all_wild(genes), carried: all_wild(genes) },
    }

    _ = garden.raise(was.id)
  }

  garden
}

pub fn renamed(take garden: Garden, id: Size, typed: Str) -> Garden {
  garden.rename(id, read_name(typed) catch _ { panic("{typed} was refused") })
  garden
}

fn with_pip_and_quince() -> Garden {
  var garden = first_brood()
  for id in [pip, quince] { _ = garden.raise(id) }
  garden
}

fn names_shown(garden: Garden) -> List<Text> { garden.everyone().map(it => garden.name_of(it)) }

test "an adult can be renamed again and again, and an empty name undoes it all" {
  var garden = with_pip_and_quince()
  for name in ["Sir Boots", "Pip", "Marmalade Sunset"] {
    garden = renamed(garden, pip, name)
    expect names_shown(garden) == ["Mallow", "Tansy", "Quince", name, "Burdock", "Sorrel", "Teasel"]
    expect garden.name_of_parent("Pip") == name
    expect json.try_decode<Garden>(json.encode(garden)) == garden
  }

  expect renamed(garden, pip, "   ") == with_pip_and_quince()
}

test "a wild one, a youngster, one that's gone and one that's yet to hatch can't be renamed" {
  var garden = with_pip_and_quince()
  garden.release(pip)
  expect renamed(garden, each(0, 1, 2, pip, mallow, 7), "Sir Boots") == garden
}

test "two adults can trade names, and each is still known as the parent that it was" {
  garden = renamed(renamed(with_pip_and_quince(), pip, "Quince"), quince, "Pip")
  expect names_shown(garden)[2..4] == ["Pip", "Quince"]
  expect (garden.name_of_parent("Pip"), garden.name_of_parent("Quince")) == ("Quince", "Pip")
}

test "a name outlasts its adult, and isn't handed on when the names start again" {
  var garden = renamed(with_pip_and_quince(), pip, "Sir Boots")
  garden.release(pip)
  while garden.broods < 12 { garden.hatch() }
  expect names_shown(garden)[0] == "Pip 2" and garden.name_of_parent("Pip 2") == "Pip 2"
  expect garden.name_of_parent("Pip") == "Sir Boots"
}
