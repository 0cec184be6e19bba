// A move that isn't saved leaves one warning in sight, until a save works.
import test_tabs { BrowserTab, css, open_tab, wait }
import ./helpers/playing { aim_for, of_young, open_late_game, open_save }
import ./screens { Screen }

with test_tabs

fn warning() -> Text { css("[role=alert]", showing: "couldn't be saved") }

fn expect_warning_in_sight(tab: BrowserTab, width: Int) {
  expect tab.count(warning()) == 1
  box = tab.bounding_box(warning())
  expect 0.0 <= box.x and box.x + box.width <= F64(width)
  expect 0.0 <= box.y and box.y + box.height <= 800.5

  // Pointing at it fails if something else lies over it.
  for x in [8.0, box.width / 2.0, box.width - 8.0] {
    for y in [8.0, box.height - 8.0] { tab.point_at(warning(), x, y) }
  }
}

fn play_with_storage_full() -> BrowserTab {
  tab = open_tab("/")
  tab.resize(390, 800)
  for control in ["Hatch their brood", "Raise Pip"] { tab.click(control) }
  expect tab.count(warning()) == 0
  tab.set_storage_full(true)
  tab.click("Raise Quince")
  expect_warning_in_sight(tab, 390)

  tab.click("Rename Pip")
  tab.type("Name", "Sir Boots")
  tab.press("enter")
  expect_warning_in_sight(tab, 390)

  for control in ["The pair", "Hatch their brood"] { tab.click(control) }
  expect tab.texts(css(".youngster h2")) == ["Bobbin", "Fig", "Juniper", "Nib"]
  expect_warning_in_sight(tab, 390)

  tab.click("Father: Teasel")
  expect tab.bounding_box(css("h1")).y < -800.0
  expect_warning_in_sight(tab, 390)
  tab
}

test "each move that isn't saved leaves a warning, which says what's at risk" {
  set_time_limit(120s)
  tab = play_with_storage_full()
  expect tab.has_text(warning(), "Closing or reloading the page will lose them.")
}

test "the warning can't be dismissed" {
  tab = open_tab("/")
  tab.set_storage_full(true)
  tab.click("Father: Teasel")
  expect tab.count(css("[role=alert] :is(button, a, [role=button], [tabindex])")) == 0
  tab.click(warning())
  tab.press("escape")
  wait(10m)
  expect_warning_in_sight(tab, 1280)
}

test "the first save that works keeps all those moves, and ends the warning" {
  set_time_limit(120s)
  tab = play_with_storage_full()
  tab.set_storage_full(false)

  // One way to make room is to clear the site's data, which takes the last good save too.
  if each(false, true) { tab.store(:local, "garden", none) }
  aim_for(tab, "Any new breed")
  expect tab.count(warning()) == 0

  tab.reload()
  tab.click("Nursery")
  expect tab.texts(css(".adult h3")).sorted()
    == ["Burdock", "Quince", "Sir Boots", "Sorrel", "Teasel"]
  expect tab.texts(css(".youngster h2")) == ["Bobbin", "Fig", "Juniper", "Nib"]

  tab.set_storage_full(true)
  aim_for(tab, "Nothing")
  expect_warning_in_sight(tab, 390)
}

// Picks each kind of move in the late game, and returns the controls that make it.
fn any_move() -> List<Text> {
  each(
    ["Mother: Damson"],
    ["Slide Sorrel's strand left"],
    ["Best pair"],
    ["Hatch their brood"],
    ["Nursery", of_young("Sloe", "[data-leaf=Cress]")],
    ["Nursery", "Raise Sloe"],
    ["Let Pip go", "Let go"],
    ["New garden", "Start over"],
  )
}

fn garden_shown(tab: BrowserTab) -> List<Text> {
  wait(1s)
  [Screen.pair, :nursery].flat_map(screen => {
    tab.click(screen.label)
    tab.texts(css("main, .adult header"))
  })
}

test "whatever the move, there's a warning in sight for as long as a reload would lose it" {
  set_time_limit(120s)
  controls = any_move()
  tab = open_late_game()
  tab.set_storage_full(true)
  aim_for(tab, "Unicorn")
  for control in controls { tab.click(control) }
  expect_warning_in_sight(tab, 1280)

  tab.set_storage_full(false)
  aim_for(tab, "Paddler")
  expect tab.count(warning()) == 0
  before = garden_shown(tab)
  tab.reload()
  expect garden_shown(tab) == before
}

test "it's in sight on every screen, however far that's scrolled" {
  set_time_limit(120s)
  width = each(320, 1280)
  tab = open_late_game()
  tab.resize(width, 800)
  tab.set_storage_full(true)
  aim_for(tab, "Unicorn")
  for screen in Screen.all {
    tab.click(screen.label)
    for distance in [400.0, 9000.0] {
      expect_warning_in_sight(tab, width)
      tab.scroll_by(warning(), 0.0, distance)
    }

    expect_warning_in_sight(tab, width)
  }
}

test "a tab whose moves weren't saved goes on warning, and doesn't undo another tab's" {
  (first, second) = (open_tab("/"), open_tab("/"))
  first.set_storage_full(true)
  first.click("Father: Teasel")
  first.set_storage_full(false)
  second.click("Hatch their brood")
  saved = second.stored(:local, "garden")

  aim_for(first, "Any new breed")
  expect first.texts(css(".parent h2")) == ["Burdock the mother", "Teasel the father"]
  expect_warning_in_sight(first, 1280)
  expect second.stored(:local, "garden") == saved and second.count(warning()) == 0
}

test "moves that were made in place of a refused save are kept too, and so is its text" {
  tab = open_save("junk")
  tab.set_storage_full(true)
  for control in ["Hatch their brood", "Raise Pip"] {
    tab.click(control)
    expect_warning_in_sight(tab, 1280)
  }

  tab.set_storage_full(false)
  tab.click("Raise Quince")
  expect tab.count(warning()) == 0 and tab.stored(:local, "garden.unread") == "junk"
  tab.reload()
  expect tab.texts(css(".adult h3")) == ["Quince", "Pip", "Burdock", "Sorrel", "Teasel"]
}
