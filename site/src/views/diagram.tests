import test_tabs { css, open_tab }
import ../reading { drawn }

with test_tabs

test "a new repeat is traced to its brood, its parent and its source" {
  tab = open_tab("/")
  tab.click("Hatch their brood")
  tab.click("Quince's strand diagram")
  expect tab.texts(css(".diagram header small")) == ["from Sorrel", "from Burdock"]
  expect tab.texts(css("[data-strand=worn] .era"))
    == ["Brood 1, in Sorrel", "Long ago, in the wild"]
  expect tab.texts(css("[data-strand=carried] .era")) == ["Long ago, in the wild"]
  expect drawn(tab, ".diagram .segment") == drawn(tab, "[data-strand=worn] .tile")

  // The line runs from gene 7 to gene 6, and ends on the first row.
  expect tab.attribute(css(".offshoot:not(.wild) path"), "d") == "M308 23V33Q308 59 264 59"
  tab.click(css("[data-strand=worn] summary"))
  expect tab.texts(css("[data-strand=worn] details p"))[3]
    == "Gene 7 repeats gene 6. It began when Sorrel's strands crossed for brood 1."
}

test "the short sibling's repeats have lost their source" {
  tab = open_tab("/")
  tab.click("Hatch their brood")
  tab.click("Strands")
  tab.type("Caterpillar", "Mallow (brood 1)")
  expect tab.count(css("[data-strand=worn] .parted")) == 2
}

test "repeats from two generations have their own rows, the newest on top" {
  tab = open_tab("/")
  tab.click("Hatch their brood")
  tab.click("Raise Pip")
  tab.click("The pair")
  tab.click("Mother: Pip")
  while not tab.is_disabled("Slide Pip's strand right") { tab.click("Slide Pip's strand right") }
  tab.click("Hatch their brood")

  // Bobbin has the head of the strand from Burdock, and the tail of the one from Sorrel.
  tab.click("Bobbin's strand diagram")
  expect tab.texts(css("[data-strand=worn] .era"))
    == ["Brood 2, in Pip", "Brood 1, in Burdock", "Brood 1, in Sorrel", "Long ago, in the wild"]
  expect tab.count(css("[data-strand=worn] .offshoot circle[cx='264'][cy='59']")) == 1
  expect tab.count(css("[data-strand=worn] .offshoot circle[cx='88'][cy='95']")) == 1
}
