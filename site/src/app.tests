import test_tabs { css, open_tab }
import ./helpers/playing { aim_for, hatched, open_late_game }

with test_tabs

test "the help opens and closes" {
  tab = open_tab("/")
  tab.click("How it works")
  expect tab.count(css("dialog .segment")) == 12
  expect tab.texts(css("dialog p strong"))[4..]
    == ["Aims.", "Chances.", "Advice.", "Best knot and Best pair.", "Names."]
  tab.press("escape")
  expect tab.count(css("dialog")) == 0
}

test "starting over asks first" {
  tab = open_late_game()
  tab.click("New garden")
  tab.press("escape")
  expect tab.is_visible("6 adults")
  tab.click("New garden")
  tab.click("Start over")
  expect tab.is_visible("3 adults")
}

test "one that's let go leaves the branch, and stays in the field guide" {
  tab = open_late_game()
  expect not tab.is_visible("Let Bobbin go") and not tab.is_visible("Let Teasel go")
  tab.click("Let Pip go")
  tab.click("Let go")
  expect tab.texts(css(".adult h3")) == ["Damson", "Bobbin", "Burdock", "Sorrel", "Teasel"]
  tab.click("Field guide")
  expect tab.texts(css("[aria-label=Unicorn] .credit")) == ["First raised: Pip, brood 1"]
}

test "a save whose strands cross where they don't match is refused" {
  tab = hatched()
  saved = tab.stored(:local, "garden") else panic("nothing was saved")
  tab.store(:local, "garden", saved.replace(`"top":2`, `"top":5`))
  tab.reload()
  expect tab.is_visible("Your saved garden couldn't be read, so this is a new one.")
  expect tab.texts(css(".slip")) == ["Slipped by 1 gene", "Slipped by 1 gene"]
}

test "every screen fits a phone" {
  tab = open_late_game()
  tab.resize(360, 740)
  aim_for(tab, each("Nothing", "Any new breed", "Chandelier"))
  for screen in Screen.all {
    tab.click(screen.label)
    expect not tab.overflows_horizontally(css("html"))
  }
}

test "random play never breaks the page" {
  set_time_limit(120s)
  tab = open_late_game()
  tab.run_random_steps(150)

  // Whatever it has saved still opens.
  tab.visit("/")
  expect tab.count(css(".alert")) == 0 and tab.stored(:local, "garden.unread") is none
}
