import ./notation { spell, strand }

fn places(top: Str, bottom: Str) -> List<(Int, Int)> {
  crossings(strand(top), strand(bottom)).map(at => (Int(at.top), Int(at.bottom)))
}

fn traded(top: Str, bottom: Str, at: Crossing) -> Text {
  (upper, lower) = (strand(top), strand(bottom))
  if not can_cross(upper, lower, at) { return "refused" }
  (first, second) = trade(upper, lower, at)
  "{spell(first)} / {spell(second)}"
}

test "strands with no repeats can only line up straight" {
  expect places("zL wL sL", "zL wL sL") == [(1, 1), (2, 2)]
}

test "a repeat lets them slip either way" {
  expect places("z.L. wL", "z.L. wL") == [(1, 1), (1, 2), (2, 1), (2, 2), (3, 3)]
}

test "the neighbors may be two shades apart in all, but not three" {
  expect places("zLP", "zPP") == [(1, 1)]
  expect places("zLB", "zBL") == [(1, 1)]
  expect places("zLB", "zB.").is_empty()
  expect places("z.L", "zPL").is_empty()
}

test "a match on one side isn't enough" {
  expect places("zL wL", "zL sL").is_empty()
  expect places("zL sL", "wL sL").is_empty()
  expect places("zL", "zL").is_empty()
}

test "a crooked trade gives one strand what the other loses" {
  expect traded("z.L. wL", "z.L. wB", Crossing { top: 2, bottom: 1 }) == "z.LL. wB / z.. wL"
}

test "a strand can grow to 18 genes, and no further" {
  twelve = "z" + "L".repeat(12)
  expect traded(twelve, twelve, Crossing { top: 7, bottom: 1 }) == "z{"L".repeat(18)} / zLLLLLL"
  expect traded(twelve, twelve, Crossing { top: 8, bottom: 1 }) == "refused"
  expect traded(twelve, twelve, Crossing { top: 1, bottom: 8 }) == "refused"
}
