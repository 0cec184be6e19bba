// Helpers that read back what the page draws and says.
import test_tabs { BrowserTab, css }
import ./gardens { pip }

// How each gene should look. It's written out by hand, so that it shares no mistake with the views.
table gene_that_has(shade: Str, marks: Str, growth: Str) -> Str? {
  "form-bare pattern-zigzag" | "zigzags" | ""       => "bare zigzag"
  "form-legs pattern-zigzag" | "zigzags" | "legs"   => "front legs"
  "form-bud pattern-zigzag"  | "zigzags" | "bud"    => "horn bud"
  "form-part pattern-zigzag" | "zigzags" | "horn"   => "horn"
  "form-bare pattern-wave"   | "waves"   | ""       => "bare wave"
  "form-legs pattern-wave"   | "waves"   | "legs"   => "middle legs"
  "form-bud pattern-wave"    | "waves"   | "bud"    => "paddle bud"
  "form-part pattern-wave"   | "waves"   | "paddle" => "paddle"
  "form-bare pattern-spot"   | "spots"   | ""       => "bare spot"
  "form-legs pattern-spot"   | "spots"   | "legs"   => "hind legs"
  "form-bud pattern-spot"    | "spots"   | "bud"    => "lamp bud"
  "form-part pattern-spot"   | "spots"   | "lamp"   => "lamp"
  _                          | _         | _        => none
}

const growths: List<(Text, Text)> = [
  ("legs", ".legs"),
  ("bud", ".growth:not(.horn):not(.paddle):not(.lamp)"),
  ("horn", ".horn"),
  ("paddle", ".paddle"),
  ("lamp", ".lamp"),
]

// Zigzags are straight lines, waves are curves, and spots are very short strokes.
fn marks_in(path: Str) -> Text {
  if path.has('l') {
    "zigzags"
  } else if path.has('q') {
    "waves"
  } else if path.contains("h.1") {
    "spots"
  } else {
    path
  }
}

// Names the gene that a segment or a tile looks like, or else says what's wrong with it.
pub fn gene_drawn(tab: BrowserTab, place: Str) -> Text {
  shade = tab.attribute(css("{place} [class^=form-]"), "class") else "no shade"
  marks = marks_in(tab.attribute(css("{place} .marks"), "d") else "no marks")
  growth = growths.filter(it => tab.count(css("{place} {it.1}")) > 0).map(it => it.0).join(" and ")
  gene_that_has(shade, marks, growth) else "({shade} with {marks} and {growth})"
}

// The same, and its label has to agree.
fn gene_at(tab: BrowserTab, place: Str) -> Text {
  gene = gene_drawn(tab, place)
  label = tab.attribute(css(place), "data-gene") else "nothing"
  if label == gene { gene } else { "({gene} labeled {label})" }
}

// Returns the gene that's drawn at each position from the head, for segments or tiles.
pub fn genes_drawn(tab: BrowserTab, selector: Str) -> List<Text> {
  List.filled_by(tab.count(css(selector)), i => {
    gene_at(tab, "{selector}[transform='translate({44 * (i + 1)} 0)']")
  })
}

pub fn drawn(tab: BrowserTab, selector: Str) -> Text { genes_drawn(tab, selector).join(", ") }

// Returns the shade and the marks of each eyespot on one of the moth's wings, in order.
pub fn eyespots(tab: BrowserTab, wing: Str) -> List<(Text, Text)> {
  List.filled_by(tab.count(css("{wing} .eyespot")), i => {
    spot = "{wing} > g:nth-of-type({i + 1})"
    shade = tab.attribute(css(spot), "class") else "no shade"
    marks = marks_in(tab.attribute(css("{spot} .marks"), "d") else "no marks")
    (shade.replace("form-", ""), marks)
  })
}

// Returns how far across the screen the middle of each match is. This runs in Chromium.
pub fn middles(tab: BrowserTab, selector: Str) -> List<F64> {
  tab.bounding_boxes(css(selector)).map(box => box.x + box.width / 2.0)
}

pub fn are_in_line(a: F64, b: F64) -> Bool { (a - b).abs() < 1.0 }

// Whether all the matches lie inside the frame, so that none is cut off.
pub fn all_fit(tab: BrowserTab, frame: Str, selector: Str) -> Bool {
  outer = tab.bounding_box(css(frame))
  tab.bounding_boxes(css("{frame} {selector}")).all(box => {
    outer.x <= box.x
      and box.x + box.width <= outer.x + outer.width
      and outer.y <= box.y
      and box.y + box.height <= outer.y + outer.height
  })
}

pub fn aim_shown(tab: BrowserTab) -> Text { tab.texts(css(".aim option:checked")).join(", ") }

// Expects Strands to say that Fig and Nib had this mother, and Burdock as their father.
pub fn expect_mother_on_strands(tab: BrowserTab, name: Str) {
  tab.click("Strands")
  tab.type("Caterpillar", "Nib (brood 2)")
  expect tab.texts(css(".diagram header small")) == ["from Burdock", "from {name}"]

  tab.type("Caterpillar", "Fig (brood 2)")
  expect tab.texts(css(".diagram header small")) == ["from {name}", "from Burdock"]
  expect tab.texts(css("[data-strand=worn] .era"))
    == ["Brood 2, in {name}", "Long ago, in the wild"]
  tab.click(css("[data-strand=worn] summary"))
  expect tab.texts(css("[data-strand=worn] details p"))[1]
    == "Gene 4 repeats gene 3. It began when {name}'s strands crossed for brood 2."
}

pub fn goal_shown(tab: BrowserTab) -> Text { tab.texts(css(".goal p")).join(" ") }

// Expects each screen of `open_with_pip` to call Pip by this name.
pub fn expect_pip_is_called(tab: BrowserTab, name: Str) {
  expect tab.texts(css(".adult h3")) == [name, "Burdock", "Sorrel", "Teasel"]
  tab.click("Nursery")
  expect tab.texts(css(".youngster h2")) == [name, "Mallow", "Quince", "Tansy"]
  tab.click("Strands")
  expect tab.texts(css("[aria-label=Caterpillar] [value='{pip}']")) == ["{name} (brood 1)"]
  tab.click("Night trail")
  expect tab.texts(css(".caption p")) == ["{name} waits in the moonlight."]
  tab.click("Field guide")
  expect tab.texts(css("[aria-label='Spare Boots'] .credit")) == ["First raised: {name}, brood 1"]
}
