import test_tabs { css, open_tab }
import ../helpers/playing { hatched, open_late_game }
import ../helpers/reading { drawn }

with test_tabs

test "a wild caterpillar's segments follow its strand" {
  tab = open_tab("/")
  expect tab.texts(css(".adult h3")) == ["Burdock", "Sorrel", "Teasel"]
  genes = "bare zigzag, front legs, bare zigzag, middle legs, bare spot, hind legs, bare spot"
  expect drawn(tab, "[aria-label=Teasel] .segment") == genes
  expect drawn(tab, "[aria-label=Teasel] .portrait .tile") == genes
  expect tab.count(css("[aria-label=Teasel] .segment .legs")) == 3
}

test "the chosen pair outlasts a reload" {
  tab = open_tab("/")
  tab.click("Father: Teasel")
  tab.reload()
  expect tab.texts(css(".adult.chosen h3")) == ["Burdock", "Teasel"]
}

test "an adult's features and markings are those of its worn strand" {
  tab = open_late_game()
  expect tab.texts(css("[aria-label=Pip] li")) == ["8 segments", "1 horn"]
  expect tab.count(css("[aria-label=Pip] .segment .spots")) == 1
  expect tab.count(css("[aria-label=Pip] .portrait .tile .spots")) == 1
}

test "a card also shows the carried strand, and says that it is" {
  tab = hatched()
  tab.click("Raise Pip")
  card = ".adult[aria-label=Pip]"
  expect drawn(tab, "{card} .segment")
    == "bare zigzag, front legs, front legs, bare zigzag, bare wave, middle legs, bare wave, hind legs"
  expect drawn(tab, "{card} .carries .tile")
    == "front legs, bare wave, middle legs, bare wave, bare spot, hind legs, hind legs, bare spot"
  expect tab.texts(css(".adult .carries figcaption")) == List.filled(4, Text("carried"))
}
