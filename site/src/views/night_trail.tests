import test_tabs { css, open_tab, wait }
import ../gardens { open_late_game }
import ../reading { drawn }

with test_tabs

test "the best adult is offered first, and reaches the moonflower" {
  tab = open_late_game()
  tab.click("Night trail")
  expect drawn(tab, ".scene .segment") == drawn(tab, "[aria-label=Damson] .portrait .tile")
  expect [".horn", ".paddle", ".lamp", ".legs"].map(it => tab.count(css(".scene {it}")))
    == [1, 1, 1, 5]
  tab.click("Set off")
  wait(6s)
  expect tab.is_visible("Damson rows across the pond.") and tab.count(css(".moth")) == 0
  wait(4s)
  expect tab.count(css(".moth .eyespot")) == 28
  tab.click("Go home")
  expect tab.is_visible("Damson waits in the moonlight.")
}

test "a wild one gets no further than the bramble" {
  tab = open_tab("/")
  tab.click("Night trail")
  tab.click("Set off")
  wait(20s)
  expect tab.is_visible("Burdock can't get through the bramble without a horn.")
}

test "changing the walker midway starts again from the gate" {
  tab = open_late_game()
  tab.click("Night trail")
  tab.click("Set off")
  wait(6s)
  tab.type("Walker", "Pip (brood 1)")
  wait(20s)
  expect tab.is_visible("Pip waits in the moonlight.")
  tab.click("Set off")
  wait(20s)
  expect tab.is_visible("Pip can't cross the pond without a paddle.")
}
