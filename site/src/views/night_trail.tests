import test_tabs { css, open_tab, wait }
import ../helpers/playing { open_late_game }
import ../helpers/reading { drawn, eyespots }

with test_tabs

test "the best adult is offered first, and reaches the moonflower" {
  tab = open_late_game()
  tab.click("Night trail")
  expect drawn(tab, ".scene .segment") == drawn(tab, "[aria-label=Damson] .portrait .tile")
  expect [".horn", ".paddle", ".lamp", ".legs"].map(it => tab.count(css(".scene {it}")))
    == [1, 1, 1, 5]
  tab.click("Set off")
  wait(6s)
  expect tab.is_visible("Damson rows across the pond.") and tab.count(css(".moth")) == 0
  wait(4s)
  expect tab.count(css(".moth .eyespot")) == 28
  tab.click("Go home")
  expect tab.is_visible("Damson waits in the moonlight.")
}

test "a wild one gets no further than the bramble" {
  tab = open_tab("/")
  tab.click("Night trail")
  tab.click("Set off")
  wait(20s)
  expect tab.is_visible("Burdock can't get through the bramble without a horn.")
}

test "changing the walker midway starts again from the gate" {
  tab = open_late_game()
  tab.click("Night trail")
  tab.click("Set off")
  wait(6s)
  tab.type("Walker", "Pip (brood 1)")
  wait(20s)
  expect tab.is_visible("Pip waits in the moonlight.")
  tab.click("Set off")
  wait(20s)
  expect tab.is_visible("Pip can't cross the pond without a paddle.")
}

test "one with a horn and a paddle stops at the hollow log" {
  tab = open_late_game()
  tab.click("Night trail")
  tab.type("Walker", "Bobbin (brood 2)")
  tab.click("Set off")
  wait(20s)
  expect tab.texts(css(".caption p")) == ["Bobbin won't go into the hollow log without a lamp."]
  expect tab.count(css(".moth")) == 0 and tab.texts(css(".caption button")) == ["Go home"]
}

test "each of the moth's wings has an eyespot for each worn gene, in order" {
  tab = open_late_game()
  tab.click("Night trail")
  tab.type("Walker", "Damson (brood 3)")
  tab.click("Set off")
  wait(20s)
  expect tab.texts(css(".caption p"))
    == ["Damson reaches the moonflower, and dreams of the moth that it will be."]
  expect tab.count(css(".moth .wing")) == 2
  for side in [-1, 1] {
    spots = eyespots(tab, ".moth [transform='scale({side} 1)'] .wing")
    expect spots.map(it => it.0).join(" ")
      == "bare part legs bare bare part legs bare bare part legs legs legs bare"
    expect spots.map(it => it.1).join(" ")
      == "zigzags zigzags zigzags zigzags waves waves waves waves spots spots spots spots spots spots"
  }
}
