// Gardens for tests to start from. Strands are written in notation.stet's letters.
import random
import ../rules/breeds { Breed }
import ../rules/dice { loaded }
import ../rules/garden { Garden, Seat, give_strands }
import ../rules/gene { Gene, Pattern, Strand }
import ../rules/nickname { read_name }
import ../rules/notation
import ../rules/trade { Crossing }

// Every garden hands out the same ids, with the same names.
pub const burdock = 0
pub const sorrel = 1
pub const teasel = 2
pub const pip = 3
pub const mallow = 4
pub const quince = 5
pub const bobbin = 7
pub const fig = 8
pub const damson = 11
pub const sloe = 13

pub fn first_brood() -> Garden {
  var garden = Garden()
  garden.hatch()
  garden
}

// In a garden, no two genes on a strand have the same past.
fn all_wild(text: Str) -> Strand {
  genes = notation.strand(text)
  List.filled_by(genes.size, i => Gene { ..genes[i], history: [:wild(i)] })
}

// A first brood in which Pip has these strands.
pub fn with_young_pip(worn: Str, carried: Str) -> Garden {
  var garden = first_brood()
  give_strands(edit garden, 0, worn: all_wild(worn), carried: all_wild(carried))
  garden
}

// A first brood in which Pip wears these genes, and none of them is a copy.
pub fn with_original_pip(worn: Str) -> Garden {
  var garden = first_brood()
  give_strands(edit garden, 0, worn: notation.strand(worn))
  garden
}

// A first brood whose four young wear these strands.
pub fn with_young(worn: [Text]) -> Garden {
  var garden = first_brood()
  for egg, genes in worn { give_strands(edit garden, egg, worn: all_wild(genes)) }
  garden
}

fn pip_made_mother(take garden: Garden) -> Garden {
  _ = garden.raise(pip)
  garden.choose(:mother, pip, 0)
  garden
}

pub fn with_mother_pip(worn: Str, carried: Str) -> Garden {
  pip_made_mother(with_young_pip(worn, carried))
}

// The mother is Pip, unfed, and carries the same strand that it wears.
pub fn with_mother_twice_pip() -> Garden {
  var garden = first_brood()
  give_strands(edit garden, 0, carried: first_brood().young[0].caterpillar.worn)
  pip_made_mother(garden)
}

// The branch has an adult for each of these, newest first, that both wears and carries it.
pub fn with_adults(strands: [Text]) -> Garden {
  var garden = Garden()
  for genes in strands {
    garden.hatch()
    give_strands(edit garden, 0, worn: all_wild(genes), carried: all_wild(genes))
    _ = garden.raise(garden.young[0].caterpillar.id)
  }

  garden
}

pub fn with_every_breed() -> Garden { with_adults(Breed.all.map(it => Text(it.specimen))) }

// The first brood has hatched, and these have been raised.
pub fn with_raised(ids: [Size]) -> Garden {
  var garden = first_brood()
  for id in ids { _ = garden.raise(id) }
  garden
}

pub fn renamed(take garden: Garden, id: Size, typed: Str) -> Garden {
  garden.rename(id, read_name(typed) catch _ { panic("{typed} was refused") })
  garden
}

fn line_up(edit garden: Garden, seat: Seat, id: Size, top: Size, bottom: Size) {
  garden.choose(seat, id, 0)
  garden.cross_at(seat, Crossing { top, bottom })
}

// Two lucky leaves turn a spare pair into a part.
fn grow_part(edit garden: Garden, id: Size, leaf: Pattern) {
  for _ in 0..2 { garden.feed(id, leaf, loaded(0)) }
  _ = garden.raise(id)
}

// Pip has a horn, Pip's child Bobbin adds a paddle, and Bobbin's child Damson adds a lamp.
pub fn late_game() -> Garden {
  var garden = first_brood()
  grow_part(edit garden, pip, :zigzag)
  line_up(edit garden, :mother, pip, 6, 2)
  garden.hatch()
  grow_part(edit garden, bobbin, :wave)
  line_up(edit garden, :mother, bobbin, 11, 5)
  line_up(edit garden, :father, sorrel, 3, 2)
  garden.hatch()
  grow_part(edit garden, damson, :spot)
  garden
}

// Pip has been raised, and is the mother of Bobbin, Fig, Juniper and Nib. Burdock is the father.
pub fn with_pips_brood() -> Garden {
  var garden = with_raised([pip])
  garden.aim_for(:new_breed)
  garden.seat_best_pair()
  garden.hatch()
  garden
}

// The mother's worn strand has 18 genes, which is the most that there can be. On the way there,
// chance has made the trades and the smudges.
pub fn overgrown(seed: u64) -> Garden {
  var garden = Garden(), rng = random.new(seed)
  while garden.lineup(:mother).parent.worn.size < 18 {
    if garden.broods == 200 { panic("this line has stopped growing") }
    garden.hatch()
    for youngster in copy garden.young {
      id = youngster.caterpillar.id
      for _ in 0..rng.below(3) {
        garden.feed(id, Pattern.all[rng.below(3)], loaded(rng.below(720)))
      }

      _ = garden.raise(id)
    }

    // The longest gets any mate, since an inbred line has nowhere left to slip.
    longest = garden.adults.sorted_by(it => -Int(it.worn.size))
    garden.choose(:father, longest[1 + rng.below(longest.size - 1)].id, rng.below(720))
    garden.choose(:mother, longest[0].id, rng.below(720))
  }

  // A crowded branch would slow down every question that a test asks of the page.
  for adult in copy garden.adults { garden.release(adult.id) }
  garden
}

// Pip and Quince each make a repeat in the second brood, and Damson inherits both through Fig.
pub fn with_repeats_from_both_parents() -> Garden {
  var garden = with_raised([pip, quince])
  line_up(edit garden, :mother, pip, 5, 3)
  line_up(edit garden, :father, quince, 2, 4)
  garden.hatch()
  _ = garden.raise(fig)
  line_up(edit garden, :mother, fig, 4, 3)
  garden.hatch()
  garden
}

// The page wrote this before it had aims. Pip has a horn, and is the mother at knot (6, 2).
pub const save_before_aims: Str = embed "save_before_aims.json"

// The page wrote this before it had nicknames. Pip is the mother of the second brood.
pub const save_before_names: Str = embed "save_before_names.json"
