// A youngster chews for half a second after each meal, and takes no leaf meanwhile.
import test_tabs { BrowserTab, css, wait }
import ./reading { genes_drawn }
import ./views/nursery { hatched, of_pip }

with test_tabs

fn expect_one_thistle_eaten(tab: BrowserTab) {
  expect genes_drawn(tab, "[aria-label='Young Pip'] .tile")[1..3].sorted()
    == ["front legs", "horn bud"]
  expect tab.has_text(of_pip(".news"), "It has room for 2 leaves.")
  expect tab.texts(of_pip("[data-leaf=Thistle] .odds")) == ["1 in 2 risk"]
}

test "a double click, a double tap or two quick presses of Enter make one meal" {
  tab = hatched()
  thistle = of_pip("[data-leaf=Thistle]")
  match each(0..3) {
    0 => tab.double_click(thistle)
    1 => for _ in 0..2 { tab.tap(thistle) }
    else => for _ in 0..2 { tab.press_in(thistle, "enter") }
  }

  expect_one_thistle_eaten(tab)
  wait(1s)
  expect_one_thistle_eaten(tab)
  tab.click(thistle)
  expect tab.has_text(of_pip(".news"), "It has room for 1 leaf.")
}
