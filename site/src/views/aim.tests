import json
import test_tabs { css, open_tab }
import ../helpers/gardens { late_game, save_before_aims }
import ../helpers/playing { aim_for, open_garden, open_save }
import ../helpers/reading { aim_shown, goal_shown }
import ../rules/garden { Garden }
import ../screens { Screen }

with test_tabs

test "the aims are nothing, any new breed and the twelve breeds, on every screen" {
  tab = open_tab("/")
  for screen in Screen.all {
    tab.click(screen.label)
    expect aim_shown(tab) == "Nothing"
    expect tab.texts(css(".aim option")).join(", ")
      == "Nothing, Any new breed, Spare Boots, Unicorn, Night Light, Paddler, Patchwork, Moon Pilgrim, Button, Centipede, Long Train, Stag, Galley, Chandelier"
  }
}

test "an aimed-for breed and its hint replace the suggestion" {
  tab = open_tab("/")
  suggestion = goal_shown(tab)
  expect suggestion.starts_with("Next, raise one with a spare pair of legs.")
  aim_for(tab, "Paddler")
  expect goal_shown(tab)
    == "A Paddler has a paddle. Slip at the waves for spare middle legs, and feed cress."
  aim_for(tab, each("Nothing", "Any new breed"))
  expect goal_shown(tab) == suggestion
}

test "the aim outlasts a reload, and is the same in a second tab" {
  title = each("Unicorn", "Any new breed")
  tab = open_tab("/")
  aim_for(tab, title)
  tab.reload()
  second = open_tab("/")
  expect aim_shown(tab) == title and aim_shown(second) == title
  aim_for(second, "Stag")
  expect aim_shown(tab) == "Stag"
}

test "aiming and then not aiming leaves the garden as it was, and a new garden has no aim" {
  tab = open_garden(late_game())
  before = tab.screen()
  aim_for(tab, "Night Light")
  aim_for(tab, "Nothing")
  expect tab.stored(:local, "garden") == json.encode(late_game()) and tab.screen() == before

  aim_for(tab, "Night Light")
  tab.click("New garden")
  tab.click("Start over")
  expect aim_shown(tab) == "Nothing" and tab.stored(:local, "garden") == json.encode(Garden())
}

test "a garden that was saved before there were aims opens as it was" {
  tab = open_save(save_before_aims.trim())
  expect aim_shown(tab) == "Nothing" and tab.count(css(".alert")) == 0
  expect tab.texts(css(".adult h3")) == ["Quince", "Pip", "Burdock", "Sorrel", "Teasel"]
  expect tab.texts(css(".parent h2")) == ["Pip the mother", "Sorrel the father"]

  before = tab.screen()
  aim_for(tab, "Night Light")
  expect tab.screen() != before
  aim_for(tab, "Nothing")
  expect tab.screen() == before and tab.stored(:local, "garden") == save_before_aims.trim()
}
