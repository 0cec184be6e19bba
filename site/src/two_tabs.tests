// A player decides on a move by what the page shows, so it mustn't land on any other garden.
import json
import test_tabs { BrowserTab, css, open_tab }
import ./helpers/gardens { late_game, pip, renamed, sloe, teasel, with_adults, with_raised }
import ./helpers/playing { aim_for, best_knot, of_pip, of_young, open_garden, open_with_pip }
import ./helpers/reading { aim_shown, expect_pip_is_called }
import ./rules/dice { loaded }
import ./rules/garden { Garden }

with test_tabs

test "two tabs tend the same garden" {
  (first, second) = (open_tab("/"), open_tab("/"))
  first.click("Hatch their brood")
  second.click("Nursery")
  second.click("Raise Pip")
  first.click("Raise Quince")
  expect first.is_visible("5 adults") and second.is_visible("5 adults")
}

// Sloe has been fed and not raised, so hatching asks first.
fn shown() -> Garden {
  var played = late_game()
  played.feed(sloe, :wave, loaded(0))
  played
}

// Picks each of the things that another tab might do to that garden, and returns its save.
fn changed_elsewhere() -> Text {
  var played = shown()
  match each(0..6) {
    0 => played.feed(sloe, :wave, loaded(0))
    1 => played.choose(:father, teasel, 0)
    2 => played.hatch()
    3 => played.aim_for(:new_breed)
    4 => played.rename(pip, :nickname("Sir Boots"))
    // A new garden hands out the same ids and names again.
    else => played = with_raised([pip])
  }

  json.encode(played)
}

// Picks each move that asks first, and returns its control and the button that says yes.
fn move_that_asks() -> (Text, Text) {
  each(
    ("Hatch their brood", "Hatch anyway"),
    ("Let Pip go", "Let go"),
    ("New garden", "Start over"),
    ("Rename Pip", "Save"),
  )
}

fn expect_no_move(tab: BrowserTab, newer: Str) {
  expect tab.stored(:local, "garden") == newer
  expect tab.has_text(css(".toast"), "The garden has changed in another tab")

  // The page has caught up, so that the player can decide again.
  played = json.try_decode<Garden>(newer) else panic("it was saved by the rules")
  expect tab.texts(css(".adult h3")) == played.adults.map(it => played.name_of(it))
  expect tab.count(css(".adult.chosen[aria-label={played.lineup(:father).parent.name}]")) == 1
}

test "a yes doesn't count if the garden has changed since the question was asked" {
  set_time_limit(120s)
  (control, yes) = move_that_asks()
  (newer, is_heard) = (changed_elsewhere(), each(true, false))
  tab = open_garden(shown())
  tab.click(control)
  tab.store(:local, "garden", newer, is_heard: is_heard)
  tab.click(yes)
  expect_no_move(tab, newer)
}

test "a tab that's behind makes no move" {
  set_time_limit(120s)
  (screen, control) = each(
    ("The pair", "Mother: Damson"),
    ("The pair", "Slide Sorrel's strand left"),
    ("Nursery", of_young("Sloe", "[data-leaf=Cress]")),
    ("Nursery", "Raise Sloe"),
  )
  newer = changed_elsewhere()
  tab = open_garden(shown())
  tab.click(screen)
  tab.store(:local, "garden", newer, is_heard: false)
  tab.click(control)
  expect_no_move(tab, newer)
}

test "a tab that has missed another's moves can't undo or repeat them" {
  (first, second) = (open_tab("/"), open_tab("/"))
  first.click("Hatch their brood")
  second.click("Nursery")

  // The second tab still shows the first brood, though the save has moved on to the third.
  later = json.encode(late_game())
  second.store(:local, "garden", later, is_heard: false)
  second.click(each("Raise Pip", of_pip("[data-leaf=Thistle]")))
  expect second.stored(:local, "garden") == later
}

test "a tab that's behind sets no aim, and doesn't show the one that it refused" {
  tab = open_tab("/")
  newer = json.encode(late_game())
  tab.store(:local, "garden", newer, is_heard: false)
  aim_for(tab, "Stag")
  expect tab.stored(:local, "garden") == newer and aim_shown(tab) == "Nothing"
}

test "a tab that's behind takes no advice" {
  tab = open_tab("/")
  aim_for(tab, "Unicorn")
  newer = json.encode(with_adults(["zL wL sL"]))
  tab.store(:local, "garden", newer, is_heard: false)
  tab.click(each("Best pair", best_knot("Mother")))
  expect tab.stored(:local, "garden") == newer
}

test "agreeing to leave one youngster behind doesn't lose another that's been fed since" {
  (first, second) = (open_tab("/"), open_tab("/"))
  first.click("Hatch their brood")
  first.click(of_pip("[data-leaf=Thistle]"))
  first.click("The pair")
  first.click("Hatch their brood")
  expect first.has_text(css("dialog"), "Leave Pip and Quince behind?")

  second.click("Hatch their brood")
  second.click("Hatch anyway")
  second.click(of_young("Bobbin", "[data-leaf=Thistle]"))

  first.click("Hatch anyway")
  expect second.texts(css(".youngster h2")) == ["Bobbin", "Fig", "Juniper", "Nib"]
}

test "a name that's typed for one Pip isn't given to the Pip of another tab's new garden" {
  (first, second) = (open_with_pip(), open_tab("/"))
  first.click("Rename Pip")
  first.type("Name", "Sir Boots")
  for control in ["New garden", "Start over", "Father: Teasel", "Hatch their brood", "Raise Pip"] {
    second.click(control)
  }

  first.press("enter")
  expect first.has_text(css(".toasts"), "The garden has changed in another tab")
  expect first.count(css("dialog")) == 0
  expect_pip_is_called(first, "Pip")
}

test "an open Rename box keeps its name and what's typed, when another tab renames that adult" {
  tab = open_with_pip()
  tab.click("Rename Pip")
  tab.type("Name", "Sir Boots")
  tab.store(:local, "garden", json.encode(renamed(with_raised([pip]), pip, "Lady Boots")))
  expect tab.texts(css("dialog h2")) == ["Rename Pip"] and tab.value("Name") == "Sir Boots"
  tab.click("Cancel")
  expect not tab.has_text(css("body"), "The garden has changed in another tab")
  expect_pip_is_called(tab, "Lady Boots")
}

test "a garden that couldn't be saved isn't taken for another tab's" {
  tab = open_garden(shown())
  tab.set_storage_full(true)
  tab.click("Nursery")
  tab.click("Raise Sloe")
  tab.click("Let Pip go")
  tab.click("Let go")
  expect tab.texts(css(".adult h3")) == ["Sloe", "Damson", "Bobbin", "Burdock", "Sorrel", "Teasel"]
}
