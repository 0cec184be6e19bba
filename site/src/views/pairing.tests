import test_tabs { BrowserTab, css, open_tab }
import ../helpers/gardens { with_mother_pip }
import ../helpers/playing { open_garden, open_late_game }
import ../helpers/reading { drawn }

with test_tabs

fn mother(tab: BrowserTab, selector: Str) -> List<Text> {
  tab.texts(css("[aria-label=Mother] {selector}"))
}

test "the first screen shows a slip, and the two strands that it makes" {
  tab = open_tab("/")
  expect mother(tab, ".slip") == ["Slipped by 1 gene"]
  expect mother(tab, ".ledger") == ["Genes in: 7 + 7. Genes out: 8 + 6."]
  expect mother(tab, ".gold li") == ["8 segments", "1 spare front pair"]
  expect mother(tab, ".teal li") == ["6 segments", "no front legs"]
  expect drawn(tab, "[aria-label=Mother] .teal .tile")
    == "bare zigzag, bare zigzag, bare wave, middle legs, bare wave, hind legs"

  // The cut is after the second gene, at 110, and the gold strand ends after the eighth place.
  expect tab.attribute(css("[aria-label=Mother] .ribbon.gold"), "d") == "M18 88H80L140 176H378"
  expect tab.attribute(css("[aria-label=Mother] .ribbon.teal"), "d") == "M62 176H80L140 88H334"
}

test "the arrows slide one parent's strand, as far as there's a match" {
  tab = open_tab("/")
  expect tab.is_disabled("Slide Burdock's strand right")
  tab.click("Slide Burdock's strand left")
  expect tab.texts(css(".slip")) == ["Lined up straight", "Slipped by 1 gene"]
  expect mother(tab, ".knot").size == 6
  tab.click("Slide Burdock's strand left")
  expect mother(tab, ".ledger") == ["Genes in: 7 + 7. Genes out: 6 + 8."]
  expect mother(tab, ".knot").size == 2
  expect tab.is_disabled("Slide Burdock's strand left")
}

test "another knot copies another gene, by the mouse or the keyboard" {
  tab = open_tab("/")
  tab.click("Cross Burdock's strands after gene 5")
  expect mother(tab, ".gold li") == ["8 segments", "1 spare middle pair"]
  tab.press_in("Cross Burdock's strands after gene 2", "enter")
  expect mother(tab, ".gold li") == ["8 segments", "1 spare front pair"]
}

fn pull(tab: BrowserTab, pixels: F64) {
  grip = css("[aria-label=Mother] .carried")
  tab.point_at(grip, 250.0, 20.0)
  tab.pointer_down()
  tab.point_at(grip, 250.0 + pixels, 20.0)
}

test "a dragged strand catches at the nearest match" {
  tab = open_tab("/")
  (pixels, sizes) = each((-10.0, "8 + 6"), (-35.0, "7 + 7"), (-220.0, "6 + 8"))
  pull(tab, pixels)
  tab.pointer_up()
  expect mother(tab, ".ledger") == ["Genes in: 7 + 7. Genes out: {sizes}."]
  expect tab.count(css(".dragging")) == 0
}

test "an interrupted drag changes nothing" {
  tab = open_tab("/")
  pull(tab, -220.0)
  expect tab.count(css(".dragging")) == 1
  tab.fire_event(css(".dragging"), "pointercancel")
  tab.pointer_up()
  expect mother(tab, ".ledger") == ["Genes in: 7 + 7. Genes out: 8 + 6."]
}

test "where a parent's strands differ, its body follows the worn one" {
  tab = open_late_game()
  tab.click("Mother: Pip")
  worn = "bare zigzag, horn, front legs, bare zigzag, bare wave, middle legs, bare wave, hind legs"
  expect drawn(tab, "[aria-label=Mother] .segment") == worn
  expect drawn(tab, "[aria-label=Mother] .worn .tile") == worn
  expect drawn(tab, "[aria-label=Mother] .carried .tile")
    == "front legs, bare wave, middle legs, bare wave, bare spot, hind legs, hind legs, bare spot"
}

test "strands of unequal length are each counted" {
  expect mother(open_late_game(), ".ledger") == ["Genes in: 12 + 8. Genes out: 14 + 6."]
}

test "a chosen parent's strands fall together by chance" {
  tab = open_tab("/")
  var ledgers = Set<Text>()
  for _ in 0..30 {
    tab.click("Mother: Teasel")
    tab.click("Mother: Burdock")
    ledgers.add(mother(tab, ".ledger")[0])
  }

  expect ledgers.size == 3
}

test "the father's arrows and knots move his strands, and not hers" {
  tab = open_tab("/")
  tab.click("Cross Sorrel's strands after gene 3")
  expect tab.texts(css(".gold .tone-spare")) == ["1 spare front pair", "1 spare middle pair"]
  tab.click("Slide Sorrel's strand left")
  expect tab.texts(css(".slip")) == ["Slipped by 1 gene", "Lined up straight"]
}

test "strands that match nowhere have no knot, and are shown passing on whole" {
  tab = open_garden(with_mother_pip("zLP wPL sL", "z.. w.P sP"))
  expect mother(tab, ".slip") == ["They can't cross, so there's no trade"]
  expect tab.count(css("[aria-label=Mother] .knot")) == 0
  expect tab.is_disabled("Slide Pip's strand left") and tab.is_disabled("Slide Pip's strand right")
  expect drawn(tab, "[aria-label=Mother] .gold .tile")
    == "front legs, horn, paddle, middle legs, hind legs"
  expect drawn(tab, "[aria-label=Mother] .teal .tile")
    == "bare zigzag, bare zigzag, bare wave, paddle, lamp"
}

test "strands that can't slip or can't cross say why" {
  longest = "zLLLLLL wLLLLLL sLLLLLL"
  (worn, carried, state, why) = each(
    (
      longest,
      longest,
      "Straight, with nowhere to slip",
      "The only matches out of line would pass the limit of 18 genes.",
    ),
    ("zL wL sL", "zL wL sL", "Straight, with nowhere to slip", "No genes match out of line."),
    ("zL wL sL", "zPPL wL", "Slipped by 2 genes", "No genes match at any other slip."),
    ("zLP wPL sL", "z.. w.P sP", "They can't cross, so there's no trade", "No genes match."),
    (
      longest,
      "zPPPPPPPL wL",
      "They can't cross, so there's no trade",
      "The only matches would pass the limit of 18 genes.",
    ),
  )
  tab = open_garden(with_mother_pip(worn, carried))
  expect mother(tab, ".slip") == [state] and mother(tab, ".why") == [why]
}

test "strands that can slip only one way say what stops them going the other" {
  tab = open_tab("/")
  expect mother(tab, ".why") == ["No genes match further right."]
  tab.click("Slide Burdock's strand left")
  expect mother(tab, ".why").join("") == ""
  tab.click("Slide Burdock's strand left")
  expect mother(tab, ".why") == ["No genes match further left."]

  other = open_garden(with_mother_pip("zLLLLLL wLLLLLL sLLLLLL", "zLLLL wL sL"))
  expect mother(other, ".why")
    == ["The only matches further left would pass the limit of 18 genes."]
}
