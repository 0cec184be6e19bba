// A youngster chews for half a second after each meal, and takes no leaf meanwhile.
import json
import test_tabs { BrowserTab, css, wait }
import ./helpers/gardens { with_young_pip }
import ./helpers/playing { feed, hatched, of_pip, of_young }
import ./helpers/reading { genes_drawn }
import ./rules/garden { Garden }

with test_tabs

fn expect_one_thistle_eaten(tab: BrowserTab) {
  expect genes_drawn(tab, "[aria-label='Young Pip'] .tile")[1..3].sorted()
    == ["front legs", "horn bud"]
  expect tab.has_text(of_pip(".news"), "It has room for 2 leaves.")
  expect tab.texts(of_pip("[data-leaf=Thistle] .odds")) == ["1 in 2 risk"]
}

test "a double click, a double tap or two quick presses of Enter make one meal" {
  tab = hatched()
  thistle = of_pip("[data-leaf=Thistle]")
  match each(0..3) {
    0 => tab.double_click(thistle)
    1 => for _ in 0..2 { tab.tap(thistle) }
    else => for _ in 0..2 { tab.press_in(thistle, "enter") }
  }

  expect_one_thistle_eaten(tab)
  wait(1s)
  expect_one_thistle_eaten(tab)
  tab.click(thistle)
  saved = json.try_decode<Garden>(tab.stored(:local, "garden") else "") else panic("no save")
  expect saved.young[0].smudged.size == 2
}

type Means = mouse | finger | enter | space

// Presses a control, holds it down for a while, and lets go.
fn press(tab: BrowserTab, control: Str, means: Means, held: Duration = 0ms) {
  match means {
    :mouse => {
      tab.hover(control)
      tab.pointer_down()
      wait(held)
      tab.pointer_up()
    }
    :finger => {
      tab.finger_down(control, 20.0, 20.0)
      wait(held)
      tab.finger_up()
    }
    :enter | :space => {
      tab.focus(control)
      tab.key_down(means.name)
      wait(held)
      tab.key_repeat(means.name)
      tab.key_up(means.name)
    }
  }
}

test "a leaf that's pressed within half a second of a meal does nothing, then or later" {
  set_time_limit(4m)
  (means, leaf) = (each(Means.all), of_pip("[data-leaf={each("Thistle", "Cress")}]"))
  (pause, held) = each((0ms, 0ms), (450ms, 0ms), (450ms, 200ms))
  tab = hatched()
  press(tab, of_pip("[data-leaf=Thistle]"), means)
  after_one_meal = tab.stored(:local, "garden")
  wait(pause)
  press(tab, leaf, means, held: held)
  wait(1s)
  expect tab.stored(:local, "garden") == after_one_meal

  press(tab, leaf, means)
  expect tab.stored(:local, "garden") != after_one_meal
}

test "each meal is chewed for half a second, whatever is pressed or shown meanwhile" {
  tab = hatched()
  thistle = of_pip("[data-leaf=Thistle]")
  var meals = List<Int>()
  for step in 0..5 {
    before = tab.stored(:local, "garden")
    press(tab, thistle, :mouse)
    if tab.stored(:local, "garden") != before { meals.push(step) }
    tab.click("The pair")
    tab.click("Nursery")
    wait(260ms)
  }

  expect meals == [0, 2, 4]
}

test "while one chews, its siblings can eat and it can be raised" {
  tab = hatched()
  tab.click(of_pip("[data-leaf=Thistle]"))
  press(tab, of_pip("[data-leaf=Cress]"), :mouse)
  tab.click(of_young("Quince", "[data-leaf=Glowwort]"))
  tab.click("Raise Pip")
  expect tab.texts(css(".chewing h2")) == ["Quince"]
  wait(1s)
  expect tab.texts(css(".adult[aria-label=Pip] li")) == ["8 segments", "1 horn bud"]
  expect tab.texts(of_young("Quince", "li")) == ["8 segments", "1 lamp bud"]
  expect tab.has_text(of_young("Quince", ".news"), "It has room for 2 leaves.")
}

test "the card says that it's chewing, with the result and the new odds, and no leaf moves after" {
  tab = hatched()
  tab.resize(each(1280, 390), 800)
  tab.click(of_pip("[data-leaf=Thistle]"))
  expect tab.texts(of_pip(".munch")) == ["Chewing…"] and tab.count(css(".munch")) == 1
  expect tab.has_text(of_pip(".news"), "smudged into a horn bud")
  expect_one_thistle_eaten(tab)
  leaves = tab.bounding_boxes(of_pip(".leaf"))
  wait(500ms)
  expect tab.count(css(".munch")) == 0 and tab.bounding_boxes(of_pip(".leaf")) == leaves
}

test "the focus stays on a leaf through every meal, even the last" {
  tab = hatched()
  thistle = of_pip("[data-leaf=Thistle]")
  tab.focus(thistle)
  for _ in 0..3 {
    tab.press("enter")
    expect tab.is_visible("Chewing…") and tab.is_focused(thistle)
    wait(500ms)
    expect tab.is_focused(thistle)
  }

  // It's full, so there's nothing more to chew.
  tab.press("enter")
  expect tab.is_disabled(thistle) and not tab.is_visible("Chewing…")
}

test "a new garden's Pip isn't chewing the old one's meal" {
  tab = hatched()
  tab.click(of_pip("[data-leaf=Thistle]"))
  for control in ["New garden", "Start over", "Hatch their brood"] { tab.click(control) }
  feed(tab, "Pip", "Thistle")
  expect_one_thistle_eaten(tab)
}

test "the second half of a double click is no meal, even if nobody is chewing" {
  // The first half only makes this tab catch up, so the odds are ones that the player hasn't read.
  tab = hatched()
  newer = json.encode(with_young_pip("zL wL sL", "zL wL sL"))
  tab.store(:local, "garden", newer, is_heard: false)
  tab.double_click(of_pip("[data-leaf=Thistle]"))
  expect tab.texts(of_pip("[data-leaf=Thistle] .odds")) == ["takes last pair"]
  expect tab.stored(:local, "garden") == newer
}
