import ./notation { strand }

const first = Origin.slip(1, "Burdock")
const second = Origin.slip(2, "Pip")

test "a strand of different genes has no repeats" {
  expect repeats(mark_repeats(strand("zL wL sL"), first)).is_empty()
}

test "the second copy of a gene is a repeat, even if it's smudged" {
  expect repeats(mark_repeats(strand("zL wLP"), first))
    == [Repeat { at: 2, origin: first, source: 1 }]
}

test "an inherited repeat keeps the place where it began" {
  inherited = mark_repeats(strand("zLL"), first)
  expect mark_repeats(inherited, second) == inherited
}

test "a copy of a copy points to that copy" {
  pair = mark_repeats(strand("zLL"), first)
  expect repeats(mark_repeats(pair + [pair[1]], second))
    == [Repeat { at: 1, origin: first, source: 0 }, Repeat { at: 2, origin: second, source: 1 }]
}

test "a repeat remembers where it began after its source has gone" {
  pair = mark_repeats(strand("zLL"), first)
  expect repeats(pair[1..]) == [Repeat { at: 0, origin: first, source: none }]
}
