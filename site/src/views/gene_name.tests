import json
import test_tabs { BrowserTab, css, open_blank_tab, open_tab, wait }
import ../gardens { late_game, open_late_game, overgrown }
import ../reading { genes_drawn }
import ../rules/garden { Garden }

with test_tabs

fn open_phone() -> BrowserTab {
  tab = open_blank_tab()
  tab.add_touch_screen()
  tab.resize(390, 800)
  tab.visit("/")
  tab
}

fn tile(place: Str, number: Int) -> Text { css("{place} .tile:nth-child({number})") }
fn names_shown(tab: BrowserTab) -> List<Text> { tab.texts(css(".gene-name")) }

test "a tap on a tile names its gene, until another tap or a change of screen" {
  tab = open_phone()
  tab.tap("Hatch their brood")
  wait(2s)
  tab.tap(tile("[aria-label='Young Pip']", 2))
  expect names_shown(tab) == ["front legs"]
  tab.tap(tile("[aria-label='Young Pip']", 5))
  expect names_shown(tab) == ["bare wave"]
  tab.tap("The pair")
  expect names_shown(tab).is_empty()
}

test "a tap on a carried strand names a gene and makes no move, and a drag still slips it" {
  tab = open_phone()
  tab.tap("Hatch their brood")
  tab.tap("The pair")
  before = tab.stored(:local, "garden")
  hind_legs = tile("[aria-label=Mother] .carried", 7)
  tab.tap(hind_legs)
  expect names_shown(tab) == ["hind legs"]
  expect tab.stored(:local, "garden") == before
  expect tab.texts(css("[aria-label=Mother] .slip")) == ["Slipped by 1 gene"]
  expect tab.attribute("Cross Burdock's strands after gene 2", "aria-pressed") == "true"

  tab.finger_down(hind_legs, 10.0, 10.0)
  tab.finger_move(hind_legs, -20.0, 10.0)
  tab.finger_up()
  expect tab.texts(css("[aria-label=Mother] .slip")) == ["Lined up straight"]
  expect names_shown(tab).is_empty()
}

fn open_on_phone(garden: Garden) -> BrowserTab {
  tab = open_phone()
  tab.set_reduced_motion(true)
  tab.store(:local, "garden", json.encode(garden))
  tab
}

// Expects the whole of the name to be in the window, just over or under its tile.
fn expect_name_at(tab: BrowserTab, target: Str, name: Str) {
  expect names_shown(tab) == [name] and not tab.overflows_horizontally(css(".gene-name"))
  (label, place) = (tab.bounding_box(css(".gene-name")), tab.bounding_box(target))
  expect 0.0 <= label.x and label.x + label.width <= 390.0
  expect 0.0 <= label.y and label.y + label.height <= 800.0
  expect label.x < place.x + place.width / 2.0 < label.x + label.width
  expect max(place.y - label.y - label.height, label.y - place.y - place.height).abs() < 10.0
}

test "wherever there are tiles, a tap or a click shows the whole name and makes no move" {
  set_time_limit(4m)
  garden = overgrown(1)
  (screen, place) = each(
    ("The pair", "[aria-label=Mother] .worn"),
    ("The pair", "[aria-label=Mother] .carried"),
    ("The pair", "[aria-label=Father] .gold"),
    ("The pair", "[aria-label=Father] .teal"),
    ("Nursery", ".youngster:nth-child(4)"),
    ("Strands", "[data-strand=worn]"),
    ("Strands", "[data-strand=carried]"),
    ("Night trail", ".adult:first-child"),
    ("Field guide", ".plate[aria-label='Spare Boots']"),
    ("How it works", "dialog"),
  )
  tab = open_on_phone(garden)
  tab.click(screen)
  genes = genes_drawn(tab, "{place} .tile")
  for number in [1, genes.size / 2, genes.size] {
    for is_finger in [true, false] {
      // This is too slow to be a double tap, which zooms a diagram.
      wait(1s)
      target = tile(place, number)
      if is_finger { tab.tap(target) } else { tab.click(target) }
      expect_name_at(tab, target, genes[number - 1])
      tab.press("escape")
      expect names_shown(tab).is_empty()
    }
  }

  expect tab.stored(:local, "garden") == json.encode(garden)
}

test "a tap that wobbles makes no move, even where the genes are smallest" {
  set_time_limit(120s)
  garden = overgrown(1)
  tab = open_on_phone(garden)
  target = tile("[aria-label=Mother] .carried", 3)
  tab.finger_down(target, 4.0, 6.0)
  tab.finger_move(target, 4.0 + each(-9.0, 9.0), 6.0)
  tab.finger_up()
  expect tab.stored(:local, "garden") == json.encode(garden)
  expect names_shown(tab) == [garden.lineup(:mother).parent.carried[2].label()]
}

test "a click on a carried strand isn't the first move after a refused save" {
  tab = open_tab("/")
  tab.store(:local, "garden", "junk")
  tab.click(tile("[aria-label=Mother] .carried", 7))
  expect tab.stored(:local, "garden") == "junk"
}
