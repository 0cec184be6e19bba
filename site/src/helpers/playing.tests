// Helpers that open the page and work its controls.
import json
import test_tabs { BrowserTab, css, open_tab, wait }
import ../rules/garden { Garden }
import ./gardens { late_game }

pub fn open_garden(garden: Garden) -> BrowserTab {
  tab = open_tab("/")
  tab.store(:local, "garden", json.encode(garden))
  tab
}

pub fn open_late_game() -> BrowserTab { open_garden(late_game()) }

// Opens the page on this text as its save, as if it had been there from an earlier visit.
pub fn open_save(text: Str) -> BrowserTab {
  tab = open_tab("/")
  tab.store(:local, "garden", text)
  tab.reload()
  tab
}

pub fn hatched() -> BrowserTab {
  tab = open_tab("/")
  tab.click("Hatch their brood")
  tab
}

pub fn aim_for(tab: BrowserTab, title: Str) { tab.type("Aim for", title) }

// These give targets on a youngster's card.
pub fn of_young(name: Str, selector: Str) -> Text { css("[aria-label='Young {name}'] {selector}") }
pub fn of_pip(selector: Str) -> Text { of_young("Pip", selector) }

// Feeds a youngster, and waits until it has finished chewing.
pub fn feed(tab: BrowserTab, name: Str, leaf: Str) {
  tab.click(of_young(name, "[data-leaf={leaf}]"))
  wait(500ms)
}

pub fn best_knot(seat: Str) -> Text { css("[aria-label={seat}] header button", text: "Best knot") }

// A new garden in which Pip has been raised.
pub fn open_with_pip() -> BrowserTab {
  tab = hatched()
  tab.click("Raise Pip")
  tab
}
