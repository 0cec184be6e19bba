test "spaces of any kind are dropped at the ends, and kept inside" {
  expect read_name("  Sir Boots ") is some(:nickname("Sir Boots"))
  expect read_name("\u{a0}Sir  Boots\u{3000}") is some(:nickname("Sir  Boots"))
  expect read_name(each("", "   ", "\t\u{a0}")) is some(:hatched_with)
}

test "a name has 16 characters at most, not counting the spaces that are dropped" {
  expect read_name("Marmalade Moonbow") is none
  expect read_name(" Marmalade Sunset ") is some(:nickname("Marmalade Sunset"))
}

test "what looks like one character counts as one" {
  character = each("W", "ë", "e\u{308}", "虫", "🐛", "🇳🇿", "👩\u{200d}👩\u{200d}👧")
  expect read_name(character.repeat(16)) is some(:nickname(name)) and name == character.repeat(16)
  expect read_name(character.repeat(17)) is none
}
