// Helpers that open the page and work its controls.
import json
import test_tabs { BrowserTab, open_tab }
import ../rules/garden { Garden }
import ./gardens { late_game }

pub fn open_garden(garden: Garden) -> BrowserTab {
  tab = open_tab("/")
  tab.store(:local, "garden", json.encode(garden))
  tab
}

pub fn open_late_game() -> BrowserTab { open_garden(late_game()) }
