// The longest name shows whole, and covers nothing. These are measured in Chromium.
import json
import test_tabs { BrowserTab, css }
import ./helpers/gardens { pip, renamed, with_pips_brood, with_raised }
import ./helpers/playing { open_garden }
import ./helpers/reading { all_fit, are_in_line, middles }
import ./rules/garden { Garden }

with test_tabs

// Picks each window and each name, and opens the garden with Pip called that.
fn open_with_long_name(garden: Garden) -> (BrowserTab, Text) {
  name = each("W", "🐛").repeat(16)
  tab = open_garden(renamed(garden, pip, name))
  tab.resize(each(1280, 390), 800)
  (tab, name)
}

// Expects the name to show at `place`, inside `frame`, and clear of all that `others` matches
// there.
fn expect_clear(tab: BrowserTab, name: Str, frame: Str, place: Str, others: Str) {
  target = css("{frame} {place}")
  expect tab.has_text(target, name) and all_fit(tab, frame, place)
  expect not tab.overflows_horizontally(css("html")) and not tab.overflows_horizontally(target)

  box = tab.bounding_box(target)
  neighbors = tab.bounding_boxes(css("{frame} :is({others})"))
  expect not neighbors.is_empty()
  for other in neighbors {
    expect box.x + box.width <= other.x
      or other.x + other.width <= box.x
      or box.y + box.height <= other.y
      or other.y + other.height <= box.y
  }
}

test "the longest name fits on the branch, on The pair and in a diagram's row" {
  set_time_limit(120s)
  (tab, name) = open_with_long_name(with_pips_brood())
  expect_clear(tab, name, "[aria-label=Mother]", "h2", "button, .slider")
  tab.focus("Rename {name}")
  expect_clear(tab, name, ".adult[aria-label='{name}']", "h3", "button, small, .portrait")
  expect all_fit(tab, ".adult[aria-label='{name}']", "button")

  tab.click("Strands")
  tab.type("Caterpillar", "Fig (brood 2)")
  sheet = "[data-strand=worn]"
  expect_clear(tab, name, "{sheet} .tree", ".era:nth-child(1 of .era) p", "path, rect")
  expect_clear(tab, name, sheet, ".era:nth-child(1 of .era) p", "button")
  expect_clear(tab, name, sheet, "header small", "h2, li, button")

  // The carried strand has no long label, and still lines up with the worn one.
  carried = middles(tab, "[data-strand=carried] .swatch")
  expect are_in_line(middles(tab, "{sheet} .swatch")[0], carried[0])
}

test "it fits in the nursery, on the other screens, and in the questions" {
  set_time_limit(120s)
  (tab, name) = open_with_long_name(with_raised([pip]))
  tab.click("Nursery")
  expect_clear(tab, name, "[aria-label='Young {name}']", "h2", "button, li, .portrait")
  expect all_fit(tab, "[aria-label='Young {name}']", ":is(button, li)")

  tab.click("Strands")
  tab.type("Caterpillar", "{name} (brood 1)")
  expect_clear(tab, name, "[data-strand=worn]", "h2", "button, li, small")
  tab.click("Night trail")
  expect_clear(tab, name, ".caption", "p", "button")
  tab.click("Field guide")
  expect_clear(tab, name, "[aria-label='Spare Boots']", ".credit", ".portrait")

  for control in ["Rename {name}", "Let {name} go"] {
    tab.click(control)
    expect_clear(tab, name, "dialog", "h2", "button, input")
    tab.press("escape")
  }
}

test "a long name makes its row taller and moves no tile, and the row shrinks when it goes" {
  tab = open_garden(with_pips_brood())
  tab.click("Strands")
  tab.type("Caterpillar", "Fig (brood 2)")
  (tiles, bands) = (middles(tab, ".diagram .swatch"), tab.bounding_boxes(css(".band")))
  tab.store(:local, "garden", json.encode(renamed(with_pips_brood(), pip, "W".repeat(16))))
  for i, x in middles(tab, ".diagram .swatch") { expect are_in_line(x, tiles[i]) }
  expect tab.bounding_boxes(css(".band"))[0].height > bands[0].height
  tab.store(:local, "garden", json.encode(with_pips_brood()))
  expect middles(tab, ".diagram .swatch") == tiles and tab.bounding_boxes(css(".band")) == bands
}

test "the spaces inside a name all show" {
  tab = open_garden(with_pips_brood())
  tab.click("Strands")
  tab.type("Caterpillar", "Fig (brood 2)")
  places: List<Text> = [
    ".adult.chosen:first-child h3",
    "[data-strand=worn] header small",
    "[data-strand=worn] .era:nth-child(1 of .era) span",
  ]

  var widths = List<List<F64>>()
  for name in ["Mr Fig", "Mr      Fig"] {
    tab.store(:local, "garden", json.encode(renamed(with_pips_brood(), pip, name)))
    widths.push(places.map(it => tab.bounding_box(css(it)).width))
  }

  for i, _ in places { expect widths[1][i] > widths[0][i] + 10.0 }
}

test "a picker grows to show the whole of a new name, with its spaces" {
  tab = open_garden(with_pips_brood())
  tab.click("Strands")
  var widths = List<F64>()
  for name in ["Pip", "Madam Boots", "Madam      Boots"] {
    tab.type("Caterpillar", "Fig (brood 2)")
    tab.store(:local, "garden", json.encode(renamed(with_pips_brood(), pip, name)))
    tab.type("Caterpillar", "{pip}")
    widths.push(tab.bounding_box("Caterpillar").width)
  }

  expect widths[1] > widths[0] + 10.0 and widths[2] > widths[1] + 10.0
}
