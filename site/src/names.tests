// A new name has to show wherever the old one did.
import json
import test_tabs { BrowserTab, css }
import ./helpers/gardens {
  bobbin, damson, late_game, pip, renamed, with_pips_brood, with_repeats_from_both_parents,
}
import ./helpers/playing { open_garden }
import ./helpers/reading { expect_mother_on_strands }
import ./screens { Screen }

with test_tabs

// Returns all that shows or is told to a screen reader, on each screen in turn.
fn read_every_screen(tab: BrowserTab) -> List<Text> {
  var screens = List<Text>()
  for screen in Screen.all {
    tab.click(screen.label)
    if screen == :diagram { tab.click(css("[data-strand=worn] summary")) }
    screens.push(tab.screen() + tab.texts(css("option, .era")).join("\n"))
  }

  screens
}

// Bobbin is the mother, and Damson is in the nursery, has the diagram and walks the night trail.
test "on every screen, a new name takes the old one's place, and nothing else changes" {
  set_time_limit(120s)
  (id, was) = each((pip, "Pip"), (bobbin, "Bobbin"), (damson, "Damson"))
  tab = open_garden(late_game())
  tab.click("Damson's strand diagram")
  tab.click("The pair")
  before = read_every_screen(tab)
  tab.store(:local, "garden", json.encode(renamed(late_game(), id, "<b>Zoë</b>")))
  expect before.all(it => it.contains(was))
  expect read_every_screen(tab) == before.map(it => it.replace(was, "<b>Zoë</b>"))
}

test "a screen reader is told the new name" {
  tab = open_garden(renamed(renamed(late_game(), bobbin, "Sir Boots"), damson, "Sir Lamp"))
  labels: List<Text> = [
    "Sir Boots",
    "Mother: Sir Boots",
    "Sir Boots's strand diagram",
    "Sir Boots's strands",
    "Slide Sir Boots's strand left",
    "Cross Sir Boots's strands after gene 11",
    "Let Sir Lamp go",
  ]

  for label in labels { expect tab.count(css("[aria-label=\"{label}\"]")) == 1 }
  for screen in Screen.all {
    tab.click(screen.label)
    expect tab.count(css("[aria-label*=Bobbin], [aria-label*=Damson]")) == 0
    expect tab.count(css("[aria-label='Young Sir Lamp']")) == if screen == :nursery { 1 } else { 0 }
  }
}

test "the name stays on Strands and in the field guide after the adult is let go" {
  tab = open_garden(renamed(with_pips_brood(), pip, "Sir Boots"))
  tab.click("Mother: Teasel")
  tab.click("Let Sir Boots go")
  expect tab.texts(css("dialog h2")) == ["Let Sir Boots go?"]
  tab.click("Let go")
  if each(false, true) { tab.reload() }
  expect tab.is_visible("3 adults")
  expect_mother_on_strands(tab, "Sir Boots")
  tab.click("Field guide")
  expect tab.texts(css("[aria-label='Spare Boots'] .credit"))
    == ["First raised: Sir Boots, brood 1"]
}

test "two parents that are given the same name keep a row each in a diagram" {
  tab = open_garden(with_repeats_from_both_parents())
  tab.click("Strands")
  before = tab.texts(css("[data-strand=worn] .era"))
  expect before.has("Brood 2, in Pip") and before.has("Brood 2, in Quince")

  tab.store(:local, "garden", json.encode(renamed(with_repeats_from_both_parents(), pip, "Quince")))
  expect tab.texts(css("[data-strand=worn] .era")) == before.map(it => it.replace("Pip", "Quince"))
}
