import json
import test_tabs { BrowserTab, css, open_tab, role }
import ../helpers/gardens { bobbin, damson, late_game, pip, renamed, save_before_names }
import ../helpers/playing { aim_for, open_save, open_with_pip }
import ../helpers/reading { expect_mother_on_strands, expect_pip_is_called }

with test_tabs

fn rename(tab: BrowserTab, was: Str, typed: Str) {
  tab.click("Rename {was}")
  tab.type("Name", typed)
  tab.press("enter")
}

fn open_with_sir_boots() -> BrowserTab {
  tab = open_with_pip()
  rename(tab, "Pip", "  Sir Boots ")
  tab
}

test "a new name shows at once, after a reload, and in a second tab" {
  tab = open_with_sir_boots()
  expect_pip_is_called(tab, "Sir Boots")
  tab.reload()
  expect_pip_is_called(tab, "Sir Boots")

  second = open_tab("/")
  expect_pip_is_called(second, "Sir Boots")
  rename(second, "Sir Boots", "Lady Boots")
  expect_pip_is_called(tab, "Lady Boots")
}

test "only an adult that isn't wild can be renamed" {
  tab = open_with_pip()
  expect tab.texts(css("[aria-label^=Rename]")) == ["Rename"]
  expect tab.count(css(".adult[aria-label=Pip] [aria-label='Rename Pip']")) == 1
}

test "the box opens with the present name, ready to be typed over" {
  tab = open_with_sir_boots()
  tab.click("Rename Sir Boots")
  expect tab.value("Name") == "Sir Boots" and tab.is_focused("Name")
  tab.press("b")
  tab.click("Save")
  expect tab.texts(css(".adult h3"))[0] == "b"
  expect tab.count(css("dialog")) == 0 and tab.is_focused("Rename b")
}

test "a name that's too long is refused, and Escape or Cancel leaves the old one" {
  tab = open_with_sir_boots()
  saved = tab.stored(:local, "garden")
  rename(tab, "Sir Boots", "Marmalade Moonbow")
  expect tab.texts(css("dialog [role=alert]"))
    == ["That's too long: a name has 16 characters at most."]
  expect tab.value("Name") == "Marmalade Moonbow"

  if each(false, true) { tab.type("Name", "Marmalade") }
  if each(false, true) { tab.press("escape") } else { tab.click("Cancel") }
  expect tab.count(css("dialog")) == 0 and tab.stored(:local, "garden") == saved
  tab.click("Rename Sir Boots")
  expect tab.value("Name") == "Sir Boots" and tab.count(css("dialog [role=alert]")) == 0
}

test "the box says how to go back to the first name, and a click outside it cancels" {
  tab = open_with_pip()
  saved = tab.stored(:local, "garden")
  tab.click("Rename Pip")
  expect tab.texts(css("#new-name-hint")) == ["Leave it empty to go back to Pip."]
  tab.type("Name", "Sir Boots")
  tab.point_at(css("dialog"), -40.0, -40.0)
  tab.pointer_down()
  tab.pointer_up()
  expect tab.count(css("dialog")) == 0 and tab.stored(:local, "garden") == saved
  expect_pip_is_called(tab, "Pip")
}

test "a refused name can be mended, markup is only text, and an empty name gives back the first" {
  tab = open_with_sir_boots()
  rename(tab, "Sir Boots", "Marmalade Moonbow")
  tab.type("Name", "Marmalade Sunset")
  expect tab.count(css("dialog [role=alert]")) == 0
  tab.press("enter")
  expect_pip_is_called(tab, "Marmalade Sunset")
  rename(tab, "Marmalade Sunset", "<b>Zoë</b>")
  expect_pip_is_called(tab, "<b>Zoë</b>")
  rename(tab, "<b>Zoë</b>", "   ")
  expect_pip_is_called(tab, "Pip")
}

test "a mother keeps her place, and her young name her, whether they hatched before or after" {
  tab = open_with_pip()
  aim_for(tab, "Any new breed")
  tab.click("The pair")
  tab.click("Best pair")
  is_renamed_first = each(false, true)
  if is_renamed_first { rename(tab, "Pip", "Sir Boots") }
  tab.click("Hatch their brood")
  tab.click("The pair")

  // The screen has the seats, the knots, and the order and chances on the branch.
  before = tab.screen()
  if not is_renamed_first { rename(tab, "Pip", "Sir Boots") }
  expect tab.screen() == before.replace("Pip", "Sir Boots")
  expect tab.texts(css(".parent h2")) == ["Sir Boots the mother", "Burdock the father"]
  expect_mother_on_strands(tab, "Sir Boots")
}

test "a walk on the night trail goes on under the new name" {
  tab = open_with_pip()
  tab.click("Night trail")
  tab.click("Set off")
  rename(tab, "Pip", "Sir Boots")
  expect tab.texts(css(".caption p")) == ["Sir Boots sets off."]
}

test "an adult from a garden that was saved before there were nicknames can be renamed" {
  tab = open_save(save_before_names.trim())
  expect tab.count(css(".alert")) == 0
  expect_mother_on_strands(tab, "Pip")
  rename(tab, "Pip", "Sir Boots")
  tab.reload()
  expect_mother_on_strands(tab, "Sir Boots")
}

test "a new garden has none of the names" {
  tab = open_with_sir_boots()
  tab.click("New garden")
  tab.click("Start over")
  tab.click("Hatch their brood")
  expect tab.texts(css(".youngster h2")) == ["Pip", "Mallow", "Quince", "Tansy"]
  tab.click("Raise Pip")
  expect_pip_is_called(tab, "Pip")
}

test "a name with nothing visible in it gives back the first" {
  tab = open_with_sir_boots()
  rename(tab, "Sir Boots", each("\u{200b}", "\u{2800}", "\u{3164}", "\u{200b} \u{200b}"))
  expect_pip_is_called(tab, "Pip")
}

test "ordinary names in any script, and emoji, show as they were typed" {
  set_time_limit(120s)
  tab = open_with_pip()
  var was = "Pip"
  for name in ["Zoë", "Nguyễn", "שלום", "हिन्दी", "👨\u{200d}👩\u{200d}👧"] {
    rename(tab, was, name)
    expect_pip_is_called(tab, name)
    was = name
  }
}

const reversing = "\u{202e}abc"
const towering = "e" + "\u{301}".repeat(40)

test "a name that would reverse or cover other text is refused, and the box says why" {
  (name, why) = each(
    (reversing, "That has a hidden character that could turn the words around it backward."),
    (towering, "That could cover other words: a letter has 4 accents or marks at most."),
    ("🐛\u{200d}".repeat(40), "That could cover other words: a character joins 10 parts at most."),
  )
  tab = open_with_sir_boots()
  saved = tab.stored(:local, "garden")
  rename(tab, "Sir Boots", name)
  expect tab.stored(:local, "garden") == saved
  expect tab.texts(css("dialog [role=alert]")) == [why] and tab.is_focused("Name")
}

test "a garden that was saved with such names opens, shows none of them, and can be renamed" {
  set_time_limit(120s)
  var saved =
    json.encode(renamed(renamed(renamed(late_game(), pip, "#1"), bobbin, "#2"), damson, "#3"))
  for i, name in ["\u{200b}", reversing, towering] { saved = saved.replace("#{i + 1}", name) }
  tab = open_save(saved)
  expect tab.count(css(".alert")) == 0
  expect tab.texts(css(".adult h3")) == ["Damson", "Bobbin", "Pip", "Burdock", "Sorrel", "Teasel"]
  tab.click("Damson's strand diagram")
  expect tab.texts(css("[data-strand=worn] .era"))[..2] == ["Brood 3, in Bobbin", "Brood 2, in Pip"]

  for was in ["Pip", "Bobbin", "Damson"] { rename(tab, was, "Sir Boots") }
  tab.reload()
  expect tab.count(css(".alert")) == 0
  expect tab.texts(css(".adult h3"))
    == ["Sir Boots", "Sir Boots", "Sir Boots", "Burdock", "Sorrel", "Teasel"]
}
