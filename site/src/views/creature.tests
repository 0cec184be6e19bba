import codec
import test_tabs { BrowserTab, css, open_tab }
import ../helpers/reading { all_fit, are_in_line, gene_drawn, genes_drawn, middles }

const style_sheet: Str = embed "../../style.css"

// The help has a portrait with one of each kind of gene.
fn open_sampler() -> BrowserTab {
  tab = open_tab("/")
  tab.click("How it works")
  tab
}

test "each of the twelve genes has its own shade, marks and growth" with test_tabs {
  tab = open_sampler()
  selector = each("dialog .segment", "dialog .tile")
  expect genes_drawn(tab, selector) == [
    "bare zigzag", "front legs", "horn bud", "horn",
    "bare wave", "middle legs", "paddle bud", "paddle",
    "bare spot", "hind legs", "lamp bud", "lamp",
  ]
}

test "the help names each gene of its picture, in plain view beside its tile" with test_tabs {
  tab = open_sampler()
  tab.resize(each(1280, 390, 360), 740)
  genes = genes_drawn(tab, "dialog .tile")
  expect tab.texts(css(".legend li")) == genes
  for i, gene in genes {
    expect gene_drawn(tab, ".legend li:nth-child({i + 1})") == gene
  }

  expect all_fit(tab, "dialog", ".legend li")
  expect not tab.overflows_horizontally(css("dialog, .legend li"))
}

test "on the screen, segments run from the head to the tail, each above its tile" with test_tabs {
  tab = open_sampler()
  (segments, tiles) = (middles(tab, "dialog .skin"), middles(tab, "dialog .tile .swatch"))
  expect segments.size == 12 and tiles.size == 12
  expect every i in 0..12 { are_in_line(segments[i], tiles[i]) }

  body = middles(tab, "dialog .face") + segments + middles(tab, "dialog .tail")
  expect every i in 1..body.size { body[i] > body[i - 1] + 10.0 }
  expect all_fit(tab, "dialog .portrait", ":is(.segment, .tile)")

  // These fail if a style hides one.
  expect middles(tab, "dialog .segment .legs").size == 3
  expect middles(tab, "dialog .segment .growth").size == 6
}

// Returns the red, green and blue that the style sheet gives a form's skin.
fn skin_of(form: Str) -> List<u8> {
  (_, rest) = style_sheet.cut_text(".form-{form} \{ --skin: #")
  codec.from_hex((rest else panic("no such rule")).first_bytes(6)) else panic("not a color")
}

test "each form is purple, and clearly darker than the one before it" {
  skins = ["bare", "legs", "bud", "part"].map(it => skin_of(it))
  expect skins.all(rgb => rgb[2] > rgb[0] > rgb[1])
  expect every i in 1..4 { Int(skins[i][1]) + 30 < skins[i - 1][1] }
}
