// Gardens from late in a game, for page tests to start from.
import json
import random
import test_tabs { BrowserTab, open_tab }
import ./rules/dice { loaded }
import ./rules/garden { Garden, Seat }
import ./rules/gene { Pattern }
import ./rules/trade { Crossing }

pub fn line_up(edit garden: Garden, seat: Seat, id: Size, top: Size, bottom: Size) {
  garden.choose(seat, id, 0)
  garden.cross_at(seat, Crossing { top, bottom })
}

// Two lucky leaves turn a spare pair into a part.
fn grow_part(edit garden: Garden, id: Size, leaf: Pattern) {
  for _ in 0..2 { garden.feed(id, leaf, loaded(0)) }
  _ = garden.raise(id)
}

// Pip has a horn, Pip's child Bobbin adds a paddle, and Bobbin's child Damson adds a lamp.
pub fn late_game() -> Garden {
  (sorrel, pip, bobbin, damson) = (1, 3, 7, 11)
  var garden = Garden()
  garden.hatch()
  grow_part(edit garden, pip, :zigzag)
  line_up(edit garden, :mother, pip, 6, 2)
  garden.hatch()
  grow_part(edit garden, bobbin, :wave)
  line_up(edit garden, :mother, bobbin, 11, 5)
  line_up(edit garden, :father, sorrel, 3, 2)
  garden.hatch()
  grow_part(edit garden, damson, :spot)
  garden
}

// Pip has been raised, and is the mother of Bobbin, Fig, Juniper and Nib. Burdock is the father.
pub fn with_pips_brood() -> Garden {
  var garden = Garden()
  garden.hatch()
  _ = garden.raise(3)
  garden.aim_for(:new_breed)
  garden.seat_best_pair()
  garden.hatch()
  garden
}

// The mother's worn strand has 18 genes, which is the most that there can be. On the way there,
// chance has made the trades and the smudges.
pub fn overgrown(seed: u64) -> Garden {
  var garden = Garden(), rng = random.new(seed)
  while garden.lineup(:mother).parent.worn.size < 18 {
    if garden.broods == 200 { panic("this line has stopped growing") }
    garden.hatch()
    for youngster in copy garden.young {
      id = youngster.caterpillar.id
      for _ in 0..rng.below(3) {
        garden.feed(id, Pattern.all[rng.below(3)], loaded(rng.below(720)))
      }

      _ = garden.raise(id)
    }

    // The longest gets any mate, since an inbred line has nowhere left to slip.
    longest = garden.adults.sorted_by(it => -Int(it.worn.size))
    garden.choose(:father, longest[1 + rng.below(longest.size - 1)].id, rng.below(720))
    garden.choose(:mother, longest[0].id, rng.below(720))
  }

  // A crowded branch would slow down every question that a test asks of the page.
  for adult in copy garden.adults { garden.release(adult.id) }
  garden
}

pub fn open_garden(garden: Garden) -> BrowserTab {
  tab = open_tab("/")
  tab.store(:local, "garden", json.encode(garden))
  tab
}

pub fn open_late_game() -> BrowserTab { open_garden(late_game()) }
