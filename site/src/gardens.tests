// A garden from late in a game, for page tests to start from.
import json
import test_tabs { BrowserTab, open_tab }
import ./rules/dice { loaded }
import ./rules/garden { Garden, Seat }
import ./rules/gene { Pattern }
import ./rules/trade { Crossing }

fn line_up(edit garden: Garden, seat: Seat, id: Size, top: Size, bottom: Size) {
  garden.choose(seat, id, 0)
  garden.cross_at(seat, Crossing { top, bottom })
}

// Two lucky leaves turn a spare pair into a part.
fn grow_part(edit garden: Garden, id: Size, leaf: Pattern) {
  for _ in 0..2 { garden.feed(id, leaf, loaded(0)) }
  _ = garden.raise(id)
}

// Pip has a horn, Pip's child Bobbin adds a paddle, and Bobbin's child Damson adds a lamp.
pub fn late_game() -> Garden {
  (sorrel, pip, bobbin, damson) = (1, 3, 7, 11)
  var garden = Garden()
  garden.hatch()
  grow_part(edit garden, pip, :zigzag)
  line_up(edit garden, :mother, pip, 6, 2)
  garden.hatch()
  grow_part(edit garden, bobbin, :wave)
  line_up(edit garden, :mother, bobbin, 11, 5)
  line_up(edit garden, :father, sorrel, 3, 2)
  garden.hatch()
  grow_part(edit garden, damson, :spot)
  garden
}

pub fn open_late_game() -> BrowserTab {
  tab = open_tab("/")
  tab.store(:local, "garden", json.encode(late_game()))
  tab
}
