import json
import test_tabs { BrowserTab, css, open_blank_tab, open_tab, wait }
import ../helpers/gardens { late_game, overgrown }
import ../helpers/playing { hatched, of_pip }
import ../helpers/reading { genes_drawn }
import ../rules/garden { Garden }

with test_tabs

fn open_phone() -> BrowserTab {
  tab = open_blank_tab()
  tab.add_touch_screen()
  tab.resize(390, 800)
  tab.visit("/")
  tab
}

fn tile(place: Str, number: Int) -> Text { css("{place} .tile:nth-child({number})") }
fn names_shown(tab: BrowserTab) -> List<Text> { tab.texts(css(".gene-name")) }

test "a tap on a tile names its gene, until another tap or a change of screen" {
  tab = open_phone()
  tab.tap("Hatch their brood")
  wait(2s)
  tab.tap(tile("[aria-label='Young Pip']", 2))
  expect names_shown(tab) == ["front legs"]
  tab.tap(tile("[aria-label='Young Pip']", 5))
  expect names_shown(tab) == ["bare wave"]
  tab.tap("The pair")
  expect names_shown(tab).is_empty()
}

test "a tap on a carried strand names a gene and makes no move, and a drag still slips it" {
  tab = open_phone()
  tab.tap("Hatch their brood")
  tab.tap("The pair")
  before = tab.stored(:local, "garden")
  hind_legs = tile("[aria-label=Mother] .carried", 7)
  tab.tap(hind_legs)
  expect names_shown(tab) == ["hind legs"]
  expect tab.stored(:local, "garden") == before
  expect tab.texts(css("[aria-label=Mother] .slip")) == ["Slipped by 1 gene"]
  expect tab.attribute("Cross Burdock's strands after gene 2", "aria-pressed") == "true"

  tab.finger_down(hind_legs, 10.0, 10.0)
  tab.finger_move(hind_legs, -20.0, 10.0)
  tab.finger_up()
  expect tab.texts(css("[aria-label=Mother] .slip")) == ["Lined up straight"]
  expect names_shown(tab).is_empty()
}

fn open_on_phone(garden: Garden) -> BrowserTab {
  tab = open_phone()
  tab.set_reduced_motion(true)
  tab.store(:local, "garden", json.encode(garden))
  tab
}

// Expects the whole of the name to be in the window, just over or under its tile.
fn expect_name_at(tab: BrowserTab, target: Str, name: Str) {
  expect names_shown(tab) == [name] and not tab.overflows_horizontally(css(".gene-name"))
  (label, place) = (tab.bounding_box(css(".gene-name")), tab.bounding_box(target))
  expect 0.0 <= label.x and label.x + label.width <= 390.0
  expect 0.0 <= label.y and label.y + label.height <= 800.0
  expect label.x < place.x + place.width / 2.0 < label.x + label.width
  expect max(place.y - label.y - label.height, label.y - place.y - place.height).abs() < 10.0
}

test "wherever there are tiles, a tap or a click shows the whole name and makes no move" {
  set_time_limit(4m)
  garden = overgrown(1)
  (screen, place) = each(
    ("The pair", "[aria-label=Mother] .worn"),
    ("The pair", "[aria-label=Mother] .carried"),
    ("The pair", "[aria-label=Father] .gold"),
    ("The pair", "[aria-label=Father] .teal"),
    ("Nursery", ".youngster:nth-child(4)"),
    ("Strands", "[data-strand=worn]"),
    ("Strands", "[data-strand=carried]"),
    ("Night trail", ".adult:first-child .portrait"),
    ("Night trail", ".adult:first-child .carries"),
    ("Field guide", ".plate[aria-label='Spare Boots']"),
    ("How it works", "dialog"),
  )
  tab = open_on_phone(garden)
  tab.click(screen)
  genes = genes_drawn(tab, "{place} .tile")
  for number in [1, genes.size / 2, genes.size] {
    for is_finger in [true, false] {
      // This is too slow to be a double tap, which zooms a diagram.
      wait(1s)
      target = tile(place, number)
      if is_finger { tab.tap(target) } else { tab.click(target) }
      expect_name_at(tab, target, genes[number - 1])
      tab.press("escape")
      expect names_shown(tab).is_empty()
    }
  }

  expect tab.stored(:local, "garden") == json.encode(garden)
}

test "a tap that wobbles makes no move, even where the genes are smallest" {
  set_time_limit(120s)
  garden = overgrown(1)
  tab = open_on_phone(garden)
  target = tile("[aria-label=Mother] .carried", 3)
  tab.finger_down(target, 4.0, 6.0)
  tab.finger_move(target, 4.0 + each(-9.0, 9.0), 6.0)
  tab.finger_up()
  expect tab.stored(:local, "garden") == json.encode(garden)
  expect names_shown(tab) == [garden.lineup(:mother).parent.carried[2].label()]
}

test "a click on a carried strand isn't the first move after a refused save" {
  tab = open_tab("/")
  tab.store(:local, "garden", "junk")
  tab.click(tile("[aria-label=Mother] .carried", 7))
  expect tab.stored(:local, "garden") == "junk"
}

test "a finger gets the tile or the knot that it's on, though they lie close together" {
  set_time_limit(120s)
  garden = overgrown(1)
  tab = open_on_phone(garden)
  for i, gene in garden.lineup(:mother).parent.worn {
    tab.tap(tile("[aria-label=Mother] .worn", i + 1))
    expect names_shown(tab) == [gene.label()]
  }

  expect tab.stored(:local, "garden") == json.encode(garden)

  // This name lies over the knots.
  tab.tap(tile("[aria-label=Mother] .carried", 8))
  knot = css("[aria-label=Mother] .knot[aria-label$='after gene 11']")
  tab.tap(knot)
  expect tab.attribute(knot, "aria-pressed") == "true" and names_shown(tab).is_empty()
}

test "a name goes at a click anywhere, or at a change of screen by the keyboard" {
  tab = open_tab("/")
  tab.resize(1800, 1200)
  tab.click(tile("[aria-label=Teasel] .portrait", 2))
  tab.hover("How it works")
  wait(1m)
  expect names_shown(tab) == ["front legs"]
  match each(0..4) {
    0 => tab.click(css("h1"))
    1 => tab.press_in("The pair", "right")
    2 => click_within(tab, css("[aria-label=Mother] .nudges"), css("[aria-label=Mother] :disabled"))
    else => click_within(tab, css("body"), css("body"))
  }

  expect names_shown(tab).is_empty()
}

// This goes by way of an element round the target, so that it can try one that takes no presses.
fn click_within(tab: BrowserTab, frame: Str, target: Str) {
  tab.hover(frame)
  (outer, inner) = (tab.bounding_box(frame), tab.bounding_box(target))
  tab.point_at(frame, inner.x - outer.x + 8.0, inner.y - outer.y + 8.0)
  tab.pointer_down()
  tab.pointer_up()
}

test "a name follows its tile when a finger scrolls the page" {
  tab = open_phone()
  target = tile("[aria-label=Mother] .worn", 2)
  tab.tap(target)
  before = tab.bounding_box(target).y
  tab.finger_down(css(".lead p"), 20.0, 20.0)
  tab.finger_move(css(".lead p"), 20.0, -100.0)
  tab.finger_up()
  wait(100ms)
  expect tab.bounding_box(target).y < before - 50.0
  expect_name_at(tab, target, "front legs")
}

test "a name doesn't outlast its gene" {
  tab = hatched()
  wait(2s)
  tab.click(tile("[aria-label='Young Pip']", 6))
  expect names_shown(tab) == ["middle legs"]
  tab.press_in(of_pip("[data-leaf=Cress]"), "enter")
  wait(100ms)
  expect names_shown(tab).is_empty()
}

test "a shadow in the field guide keeps its genes to itself" {
  tab = open_on_phone(late_game())
  tab.click("Field guide")
  for (breed, names) in [("Unicorn", 1), ("Stag", 0)] {
    click_within(tab, css("[aria-label={breed}]"), tile("[aria-label={breed}]", 2))
    expect names_shown(tab).size == names
  }
}
