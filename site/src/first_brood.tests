// This plays "Your first brood" from README.md, so change the two together.
import test_tabs { css, open_tab }
import ./helpers/playing { feed, of_pip, of_young }

test "the first brood goes as README.md says, whichever way the dice fall" with test_tabs {
  set_time_limit(120s)
  var meals = Set<Text>()
  for attempt in 0..20 {
    if meals.size == 2 { break }
    tab = open_tab("/", browser: "player {attempt}")
    expect tab.texts(css(".parent h2")) == ["Burdock the mother", "Sorrel the father"]
    expect tab.texts(css(".slip"))[0] == "Slipped by 1 gene"
    expect tab.texts(css(".ledger"))[0] == "Genes in: 7 + 7. Genes out: 8 + 6."

    tab.click("Hatch their brood")
    expect tab.texts(css(".youngster h2")) == ["Pip", "Mallow", "Quince", "Tansy"]
    expect tab.texts(of_pip("li")) == ["8 segments", "1 spare front pair"]
    expect tab.texts(of_young("Mallow", "li")) == ["6 segments", "no front legs"]
    expect tab.is_disabled("Raise Mallow")

    expect tab.texts(of_pip("[data-leaf=Thistle] .odds")) == ["safe"]
    feed(tab, "Pip", "Thistle")
    meals.add(tab.texts(of_pip(".news"))[0])
    expect tab.texts(of_pip("li")) == ["8 segments", "1 horn bud"]
    expect tab.texts(of_pip("[data-leaf=Thistle] .odds")) == ["1 in 2 risk"]

    for name in ["Pip", "Quince"] { tab.click("Raise {name}") }
    expect tab.is_visible("5 adults")
    expect tab.has_text(css(".toast"), "New in your field guide: Spare Boots")

    tab.click("Strands")
    tab.type("Caterpillar", "Pip (brood 1)")
    expect tab.texts(css("[data-strand=worn] .era"))[0] == "Brood 1, in Burdock"
  }

  expect meals.keys().sorted()
    == [2, 3].map(it => "Gene {it} smudged into a horn bud. It has room for 2 leaves.")
}
