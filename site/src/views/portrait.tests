// A caterpillar is drawn on every screen, and has to follow its strand on each.
import test_tabs { BrowserTab, css }
import ../helpers/gardens { overgrown }
import ../helpers/playing { open_garden }
import ../helpers/reading { all_fit, genes_drawn }
import ../rules/garden { Seat }

with test_tabs

fn labels(strand: [Gene]) -> List<Text> { strand.map(it => it.label()) }

fn expect_portrait(tab: BrowserTab, place: Str, strand: [Gene]) {
  expect genes_drawn(tab, "{place} .segment") == labels(strand)
  expect genes_drawn(tab, "{place} .portrait .tile") == labels(strand)
  expect tab.name_of(css("{place} .portrait")) == "From head to tail: {labels(strand).join(", ")}"
}

test "on every screen, a body follows the strand that its caterpillar wears" {
  set_time_limit(4m)
  garden = overgrown(each(1, 2))
  tab = open_garden(garden)
  for seat in Seat.all {
    (place, parent) = ("[aria-label={seat.label}]", garden.lineup(seat).parent)
    expect genes_drawn(tab, "{place} .segment") == labels(parent.worn)
    expect genes_drawn(tab, "{place} .worn .tile") == labels(parent.worn)
    expect genes_drawn(tab, "{place} .carried .tile") == labels(parent.carried)
  }

  longest = garden.lineup(:mother).parent
  expect_portrait(tab, ".adult[aria-label='{longest.name}']", longest.worn)
  expect genes_drawn(tab, ".adult[aria-label='{longest.name}'] .carries .tile")
    == labels(longest.carried)

  tab.click("Nursery")
  for youngster in garden.young {
    child = youngster.caterpillar
    expect_portrait(tab, "[aria-label='Young {child.name}']", child.worn)
  }

  tab.click("Night trail")
  tab.type("Walker", "{longest.name} ({longest.generation()})")
  expect genes_drawn(tab, ".scene .segment") == labels(longest.worn)

  tab.click("Field guide")
  for find in garden.finds {
    expect_portrait(tab, ".plate[aria-label='{find.breed.title}']", find.caterpillar.worn)
  }

  tab.click(css(".adult[aria-label='{longest.name}'] [aria-label$=diagram]"))
  expect genes_drawn(tab, ".diagram .segment") == labels(longest.worn)
  expect genes_drawn(tab, "[data-strand=worn] .tile") == labels(longest.worn)
  expect genes_drawn(tab, "[data-strand=carried] .tile") == labels(longest.carried)
}

test "no frame cuts off a segment of the longest caterpillar" {
  set_time_limit(120s)
  garden = overgrown(1)
  name = garden.lineup(:mother).parent.name
  tab = open_garden(garden)
  expect all_fit(tab, ".adult[aria-label='{name}'] .portrait", ":is(.segment, .tile)")
  expect all_fit(tab, ".adult[aria-label='{name}'] .carried-strand", ".tile")
  for color in ["gold", "teal"] {
    expect all_fit(tab, "[aria-label=Mother] .{color} svg", ".tile")
  }

  tab.click("Night trail")
  tab.type("Walker", "{name} ({garden.lineup(:mother).parent.generation()})")
  expect all_fit(tab, ".scene", ".segment")

  tab.click(css(".adult[aria-label='{name}'] [aria-label$=diagram]"))
  expect all_fit(tab, "[data-strand=worn] svg[role=img]", ":is(.segment, .tile, .offshoot, .band)")
  expect all_fit(tab, "[data-strand=worn] .tree", ".era p")
}
