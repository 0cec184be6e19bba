import test_tabs { css, open_tab }
import ../reading { drawn }

with test_tabs

test "a wild caterpillar's segments follow its strand" {
  tab = open_tab("/")
  expect tab.texts(css(".adult h3")) == ["Burdock", "Sorrel", "Teasel"]
  genes = "bare zigzag, front legs, bare zigzag, middle legs, bare spot, hind legs, bare spot"
  expect drawn(tab, "[aria-label=Teasel] .segment") == genes
  expect drawn(tab, "[aria-label=Teasel] .tile") == genes
  expect tab.count(css("[aria-label=Teasel] .segment .legs")) == 3
}

test "the chosen pair outlasts a reload" {
  tab = open_tab("/")
  tab.click("Father: Teasel")
  tab.reload()
  expect tab.texts(css(".adult.chosen h3")) == ["Burdock", "Teasel"]
}
