import ./caterpillar { wild_caterpillar }
import ./notation { spell, strand }
import ./repeats { Repeat }

fn lined_up(id: Size, top: Size, bottom: Size) -> Lineup {
  var lineup = Lineup(wild_caterpillar(id), 0)
  lineup.cross_at(Crossing { top, bottom })
  lineup
}

test "a slip in each parent gives two long children and two short ones" {
  young = hatch(lined_up(0, 2, 1), lined_up(1, 6, 5), 1)
  expect young.map(it => "{it.name}: {spell(it.worn)} / {spell(it.carried)}") == [
    "Pip: z.LL. w.L. sL / zL w.L. s.LL.",
    "Mallow: z.. w.L. sL / zL w.L. s..",
    "Quince: zL w.L. s.LL. / z.. w.L. sL",
    "Tansy: zL w.L. s.. / z.LL. w.L. sL",
  ]
}

test "a new repeat names its brood, and the parent whose strands slipped" {
  pip = hatch(lined_up(0, 2, 1), lined_up(1, 6, 5), 4)[0]
  expect repeats.repeats(pip.worn).has(Repeat { at: 2, origin: :slip(4, "Burdock"), source: 1 })
  expect repeats.repeats(pip.carried).has(Repeat { at: 6, origin: :slip(4, "Sorrel"), source: 5 })
}

test "strands refuse a place where they don't match" {
  expect lined_up(0, 5, 1).crossing == Crossing { top: 1, bottom: 1 }
}

test "a strand that's pulled too far catches at the nearest match" {
  expect lined_up(0, 5, 5).nearest(4 * pitch) == Crossing { top: 5, bottom: 4 }
  expect lined_up(0, 5, 4).next(1) is none
  expect lined_up(0, 5, 4).next(-1) == Crossing { top: 5, bottom: 5 }
}

test "strands that match nowhere are passed on whole" {
  parent = Caterpillar { id: 9, name: "Odd", worn: strand("zPP"), carried: strand("z..") }
  expect Lineup(parent, 3).outcome() == (parent.worn, parent.carried)
}
