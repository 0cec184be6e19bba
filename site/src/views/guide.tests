import test_tabs { css, open_tab }

test "raising a new breed fills its plate once, and moves the goal on" with test_tabs {
  tab = open_tab("/")
  tab.click("Hatch their brood")
  expect tab.texts(css(".goal strong")) == ["Next, raise one with a spare pair of legs."]
  tab.click("Raise Quince")
  tab.click("Raise Pip")
  expect tab.count(css(".toast")) == 1 and tab.has_text(css(".toast"), "Spare Boots")
  expect tab.texts(css(".goal strong")) == ["Next, raise one with a horn."]
  tab.click("Field guide")
  expect tab.is_visible("You've raised 1 of the 12 breeds, in 1 brood.")
  expect tab.texts(css(".credit")) == ["First raised: Quince, brood 1"]
}
