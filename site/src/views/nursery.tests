import test_tabs { css, open_tab }
import ../helpers/gardens { with_young_pip }
import ../helpers/playing { aim_for, feed, hatched, of_pip, of_young, open_garden }
import ../helpers/reading { all_fit, drawn }

with test_tabs

test "the nursery says when it's empty" {
  tab = open_tab("/")
  tab.click("Nursery")
  expect tab.has_text(css(".empty"), "No eggs have hatched yet")
}

test "the young wear the four strands that the pair showed" {
  tab = open_tab("/")
  tab.click("Cross Burdock's strands after gene 5")
  promised = ["Mother] .gold", "Mother] .teal", "Father] .gold", "Father] .teal"].map(
    it => drawn(tab, "[aria-label={it} .tile")
  )
  tab.click("Hatch their brood")
  expect tab.count(css(".youngster .segment")) == 28
  for i, name in ["Pip", "Mallow", "Quince", "Tansy"] {
    expect drawn(tab, "[aria-label='Young {name}'] .tile") == promised[i]
    expect drawn(tab, "[aria-label='Young {name}'] .segment") == promised[i]
  }
}

test "a leaf smudges a spare, and then the odds change" {
  tab = hatched()
  expect tab.texts(of_pip(".odds")) == ["safe", "takes last pair", "takes last pair"]
  tab.click(of_pip("[data-leaf=Thistle]"))
  expect tab.texts(of_pip("li")) == ["8 segments", "1 horn bud"]
  expect tab.texts(of_pip(".odds"))[0] == "1 in 2 risk"
  place = if drawn(tab, "[aria-label='Young Pip'] .segment").starts_with("bare zigzag, horn bud") {
    2
  } else {
    3
  }

  expect tab.texts(of_pip(".news"))
    == ["Gene {place} smudged into a horn bud. It has room for 2 leaves."]
}

test "one that's born short of legs, or loses them, can't be raised" {
  tab = hatched()
  expect tab.is_disabled("Raise Mallow") and not tab.is_disabled("Raise Pip")
  tab.click(of_pip("[data-leaf=Cress]"))
  expect tab.texts(of_pip(".tone-missing")) == ["no middle legs"]
  expect tab.is_disabled("Raise Pip")
}

test "one that can't be raised is told so, and can still eat" {
  tab = hatched()
  expect tab.texts(of_young("Tansy", ".news"))
    == ["It can't climb to the branch, so it will live in the clover."]
  for _ in 0..2 { feed(tab, "Tansy", "Cress") }
  expect tab.texts(of_young("Tansy", "li"))
    == ["6 segments", "no middle legs", "1 paddle", "no hind legs"]
  expect tab.is_disabled("Raise Tansy")
}

test "one that's been raised and let go keeps its card, and can't be made a parent" {
  tab = hatched()
  tab.click("Raise Pip")
  expect tab.texts(of_pip("footer button")) == ["Mother", "Father"]
  tab.click("Let Pip go")
  tab.click("Let go")
  expect tab.texts(of_pip(".news")) == ["It has grown up, and left the nursery."]
  expect tab.count(of_pip("footer button")) == 0
}

test "three leaves fill it up" {
  tab = hatched()
  for _ in 0..3 { feed(tab, "Pip", "Thistle") }
  tab.focus("Back to the pair")
  expect tab.count(of_pip(".leaf[disabled]")) == 3
}

test "a raised one joins the branch, and can be a parent" {
  tab = hatched()
  tab.click("Raise Pip")
  expect tab.texts(css(".adult h3")) == ["Pip", "Burdock", "Sorrel", "Teasel"]
  tab.click(of_pip("[aria-label='Mother: Pip']"))
  tab.click("Back to the pair")
  expect tab.texts(css(".parent h2")) == ["Pip the mother", "Sorrel the father"]
}

test "the gene that was smudged last is highlighted" {
  tab = hatched()
  feed(tab, "Pip", "Thistle")
  feed(tab, "Pip", "Glowwort")

  // Pip's hind legs are its eighth gene, whose middle is at 352.
  expect tab.attribute(of_pip(".highlight"), "x") == "329"
}

// Fair dice land outside these bounds less than once in 1,000 tries, and a test's dice never vary.
test "a risky leaf takes the last pair about as often as it says" {
  set_time_limit(120s)
  tab = hatched()
  feed(tab, "Pip", "Thistle")
  before = tab.stored(:local, "garden")
  var losses = 0
  for _ in 0..100 {
    tab.store(:local, "garden", before)
    expect tab.texts(of_pip(".odds"))[0] == "1 in 2 risk"
    feed(tab, "Pip", "Thistle")
    if tab.is_disabled("Raise Pip") { losses += 1 }
  }

  expect 34 <= losses <= 66
}

test "a leaf goes to the youngster whose button it is" {
  tab = hatched()
  tab.click(of_young("Quince", "[data-leaf=Glowwort]"))
  expect tab.texts(css(".youngster .tone-special")) == ["1 lamp bud"]
  expect tab.texts(of_young("Quince", ".tone-special")) == ["1 lamp bud"]
}

test "each leaf shows the odds for its own pattern" {
  (genes, odds) = each(
    ("zLBB w.LP sBLBBP", "1 in 3 risk, takes last pair, 1 in 4 risk"),
    ("zLLB w.P sB", "safe, no effect, safe"),
  )
  tab = open_garden(with_young_pip(genes, "zL wL sL"))
  tab.click("Nursery")
  expect tab.texts(of_pip(".odds")).join(", ") == odds
}

test "each youngster's buttons lie inside its card, however narrow that is" {
  set_time_limit(120s)
  tab = hatched()
  aim_for(tab, each("Nothing", "Any new breed"))
  for width in [320, 360, 720, 1080] {
    tab.resize(width, 800)
    expect not tab.overflows_horizontally(css("html"))
    expect not tab.overflows_horizontally(css(".youngster footer button"))
    for name in ["Pip", "Mallow", "Quince", "Tansy"] {
      expect all_fit(tab, "[aria-label='Young {name}']", "button")
    }
  }
}

test "a double click on a Raise that has wrapped doesn't also choose a parent" {
  tab = hatched()
  tab.resize(each(320, 720, 1080), 800)
  tab.double_click("Raise Pip")
  expect tab.texts(css(".adult h3"))[0] == "Pip"
  expect tab.texts(css(".adult.chosen h3")) == ["Burdock", "Sorrel"]
}
