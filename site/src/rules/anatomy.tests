import ./notation { strand }

test "walking takes a pair of each kind, and not just any three" {
  expect can_walk(strand("zL wL sL"))
  expect not can_walk(strand(each("z. wLL sL", "zLL wP sL", "zL wLL sB")))
}

test "the features count spares, buds and parts, and name missing legs" {
  expect features(strand("z.LLLP wBB sLPP")).map(it => it.text) == [
    "10 segments",
    "2 spare front pairs",
    "1 horn",
    "no middle legs",
    "2 paddle buds",
    "2 lamps",
  ]
}
