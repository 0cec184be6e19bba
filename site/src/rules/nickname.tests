test "spaces of any kind are dropped at the ends, and kept inside" {
  expect read_name("  Sir Boots ") is :nickname("Sir Boots")
  expect read_name("\u{a0}Sir  Boots\u{3000}") is :nickname("Sir  Boots")
  expect read_name(each("", "   ", "\t\u{a0}")) is :hatched_with
}

test "a name has 16 characters at most, not counting the spaces that are dropped" {
  expect read_name("Marmalade Moonbow") fails Refusal.too_long
  expect read_name(" Marmalade Sunset ") is :nickname("Marmalade Sunset")
}

test "what looks like one character counts as one" {
  character = each("W", "ë", "e\u{308}", "虫", "🐛", "🇳🇿", "👩\u{200d}👩\u{200d}👧")
  expect read_name(character.repeat(16)) is :nickname(name) and name == character.repeat(16)
  expect read_name(character.repeat(17)) fails Refusal.too_long
}

test "ordinary names in any script, and emoji, are showable" {
  expect is_showable(
    each(
      "Zoë",
      "Nguye\u{302}\u{303}n",
      "שלום",
      "\u{5e9}\u{5bc}\u{5c1}\u{5b8}\u{591}",
      "مُحَمَّد",
      "علی\u{200c}رضا",
      "हिन्दी",
      "कार्त्स्न्य",
      "น้ำผึ้ง",
      "བསྒྲུབས",
      "လျှို့",
      "ស្ត្រី",
      "\u{1112}\u{1161}\u{11ab}",
      "⠏⠊⠏\u{2800}⠏",
      "1\u{fe0f}\u{20e3}",
      "👩🏽\u{200d}❤\u{fe0f}\u{200d}💋\u{200d}👨🏿",
      "🏴\u{e0067}\u{e0062}\u{e0077}\u{e006c}\u{e0073}\u{e007f}",
    )
  )
}

test "nothing that's invisible is a name, alone or together" {
  blanks = "\u{1} \u{ad}\u{34f}\u{115f}\u{180e}\u{200b}\u{200d}\u{200f}\u{2060}\u{2800}\u{3164}"
    + "\u{fe0f}\u{ffa0}\u{fff9}\u{fffc}\u{1d159}\u{e0020}"
  expect not is_showable(blanks)
  for c in blanks.chars { expect not is_showable("{c}") and is_showable("a{c}b") }
}

test "no embedding, override or isolate is showable, wherever it is" {
  for c in "\u{202a}\u{202b}\u{202c}\u{202d}\u{202e}\u{2066}\u{2067}\u{2068}\u{2069}".chars {
    expect not is_showable(each("{c}abc", "a{c}bc", "abc{c}"))
  }
}

test "a letter takes four marks of any kind, and nothing invisible starts the count again" {
  mark = each("\u{301}", "\u{323}", "\u{e49}", "\u{20dd}")
  between = each("", "\u{200b}", "\u{200d}", "\u{34f}", "\u{3164}", "\u{93e}")
  expect is_showable("e{mark.repeat(3)}{between}{mark}".repeat(3))
  expect not is_showable("e{mark.repeat(4)}{between}{mark}")
}

test "one character can't be joined out of more than ten code points" {
  expect is_showable("\u{1100}".repeat(10))
  expect not is_showable(
    each(
      "\u{1100}".repeat(11),
      "🐛\u{200d}".repeat(5) + "🐛",
      "क" + "\u{93e}".repeat(10),
      "👍" + "🏽".repeat(10),
    )
  )
}

test "any amount of nothing gives back the first name, and each flaw has its own refusal" {
  expect read_name(each("\u{202e}", "\u{200b}".repeat(17))) is :hatched_with
  expect read_name("\u{202e}abc") fails Refusal.sets_direction
  expect read_name("e" + "\u{301}".repeat(40)) fails Refusal.piles_marks
  expect read_name("🐛\u{200d}".repeat(40)) fails Refusal.chains_parts
}
