// A move that isn't saved leaves one warning in sight, until a save works.
import test_tabs { BrowserTab, css, open_tab }

with test_tabs

fn warning() -> Text { css("[role=alert]", showing: "couldn't be saved") }

fn expect_warning_in_sight(tab: BrowserTab, width: Int) {
  expect tab.count(warning()) == 1
  box = tab.bounding_box(warning())
  expect 0.0 <= box.x and box.x + box.width <= F64(width)
  expect 0.0 <= box.y and box.y + box.height <= 800.5

  // Pointing at it fails if something else lies over it.
  for x in [8.0, box.width / 2.0, box.width - 8.0] {
    for y in [8.0, box.height - 8.0] { tab.point_at(warning(), x, y) }
  }
}

fn dismiss_if_possible(tab: BrowserTab) {
  button = css("[role=alert] button")
  if tab.count(button) > 0 { tab.click(button) }
}

fn play_with_storage_full() -> BrowserTab {
  tab = open_tab("/")
  tab.resize(390, 800)
  for control in ["Hatch their brood", "Raise Pip"] { tab.click(control) }
  expect tab.count(warning()) == 0
  tab.set_storage_full(true)
  tab.click("Raise Quince")
  expect_warning_in_sight(tab, 390)

  dismiss_if_possible(tab)
  tab.click("Rename Pip")
  tab.type("Name", "Sir Boots")
  tab.press("enter")
  expect_warning_in_sight(tab, 390)

  dismiss_if_possible(tab)
  for control in ["The pair", "Hatch their brood"] { tab.click(control) }
  expect tab.texts(css(".youngster h2")) == ["Bobbin", "Fig", "Juniper", "Nib"]
  expect_warning_in_sight(tab, 390)

  dismiss_if_possible(tab)
  tab.click("Father: Teasel")
  expect tab.bounding_box(css("h1")).y < -800.0
  expect_warning_in_sight(tab, 390)
  tab
}

test "each move that isn't saved leaves a warning, which says what's at risk" {
  tab = play_with_storage_full()
  expect tab.has_text(warning(), "Closing or reloading the page will lose them.")
}

test "the first save that works keeps all those moves, and ends the warning" {
  tab = play_with_storage_full()
  tab.set_storage_full(false)

  // One way to make room is to clear the site's data, which takes the last good save too.
  if each(false, true) { tab.store(:local, "garden", none) }
  tab.type("Aim for", "Any new breed")
  expect tab.count(warning()) == 0

  tab.reload()
  tab.click("Nursery")
  expect tab.texts(css(".adult h3")).sorted()
    == ["Burdock", "Quince", "Sir Boots", "Sorrel", "Teasel"]
  expect tab.texts(css(".youngster h2")) == ["Bobbin", "Fig", "Juniper", "Nib"]

  tab.set_storage_full(true)
  tab.type("Aim for", "Nothing")
  expect_warning_in_sight(tab, 390)
}
