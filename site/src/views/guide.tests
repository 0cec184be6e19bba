import test_tabs { css, open_tab }
import ../helpers/gardens { with_every_breed }
import ../helpers/playing { aim_for, hatched, open_garden }
import ../helpers/reading { goal_shown }

test "raising a new breed fills its plate once, and moves the goal on" with test_tabs {
  tab = hatched()
  expect tab.texts(css(".goal strong")) == ["Next, raise one with a spare pair of legs."]
  tab.click("Raise Quince")
  tab.click("Raise Pip")
  expect tab.count(css(".toast")) == 1 and tab.has_text(css(".toast"), "Spare Boots")
  expect tab.texts(css(".goal strong")) == ["Next, raise one with a horn."]
  tab.click("Field guide")
  expect tab.is_visible("You've raised 1 of the 12 breeds, in 1 brood.")
  expect tab.texts(css(".credit")) == ["First raised: Quince, brood 1"]
}

test "a complete field guide has no shadows, and there's nothing to raise next" with test_tabs {
  fresh = open_tab("/", browser: "another")
  fresh.click("Field guide")
  expect fresh.count(css(".shadow")) == 12

  tab = open_garden(with_every_breed())
  for aim in ["Any new breed", "Nothing"] {
    aim_for(tab, aim)
    expect goal_shown(tab) == "Your field guide is complete. Breed whatever you like."
  }

  aim_for(tab, "Stag")
  expect goal_shown(tab).starts_with("A Stag has 3 horns.")
  tab.click("Field guide")
  expect tab.count(css(".shadow")) == 0 and tab.count(css(".plate .credit")) == 12
}
