import test_tabs { BrowserTab, css, open_blank_tab, wait }

with test_tabs

fn open_phone() -> BrowserTab {
  tab = open_blank_tab()
  tab.add_touch_screen()
  tab.resize(390, 800)
  tab.visit("/")
  tab
}

fn tile(place: Str, number: Int) -> Text { css("{place} .tile:nth-child({number})") }
fn names_shown(tab: BrowserTab) -> List<Text> { tab.texts(css(".gene-name")) }

test "a tap on a tile names its gene, until another tap or a change of screen" {
  tab = open_phone()
  tab.tap("Hatch their brood")
  wait(2s)
  tab.tap(tile("[aria-label='Young Pip']", 2))
  expect names_shown(tab) == ["front legs"]
  tab.tap(tile("[aria-label='Young Pip']", 5))
  expect names_shown(tab) == ["bare wave"]
  tab.tap("The pair")
  expect names_shown(tab).is_empty()
}

test "a tap on a carried strand names a gene and makes no move, and a drag still slips it" {
  tab = open_phone()
  tab.tap("Hatch their brood")
  tab.tap("The pair")
  before = tab.stored(:local, "garden")
  hind_legs = tile("[aria-label=Mother] .carried", 7)
  tab.tap(hind_legs)
  expect names_shown(tab) == ["hind legs"]
  expect tab.stored(:local, "garden") == before
  expect tab.texts(css("[aria-label=Mother] .slip")) == ["Slipped by 1 gene"]
  expect tab.attribute("Cross Burdock's strands after gene 2", "aria-pressed") == "true"

  tab.finger_down(hind_legs, 10.0, 10.0)
  tab.finger_move(hind_legs, -20.0, 10.0)
  tab.finger_up()
  expect tab.texts(css("[aria-label=Mother] .slip")) == ["Lined up straight"]
  expect names_shown(tab).is_empty()
}
