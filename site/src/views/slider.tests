// These measure the pair on the screen, as a player would see it.
import test_tabs { BrowserTab, css }
import ../helpers/gardens { late_game, overgrown, with_mother_pip }
import ../helpers/playing { open_garden }
import ../helpers/reading { all_fit, are_in_line, genes_drawn, middles }
import ../rules/garden { Garden }

with test_tabs

const mother = "[aria-label=Mother]"

// Nothing slides or ripples, so a strand is measured where it comes to rest.
fn open_still(garden: Garden) -> BrowserTab {
  tab = open_garden(garden)
  tab.set_reduced_motion(true)
  tab
}

fn pattern_and_shade(gene: Str) -> (Int, Int) {
  for pattern, row in [
    ["bare zigzag", "front legs", "horn bud", "horn"],
    ["bare wave", "middle legs", "paddle bud", "paddle"],
    ["bare spot", "hind legs", "lamp bud", "lamp"],
  ] {
    if row.find(gene) is some(shade) { return (pattern, shade) }
  }

  panic("{gene} isn't a gene")
}

// A ribbon starts just before its new strand's first gene, and ends just after the last.
fn expect_ribbon(tab: BrowserTab, color: Str, first: F64, last: F64, spacing: F64) {
  box = tab.bounding_box(css("{mother} .ribbon.{color}"))
  expect first - spacing < box.x < first and last < box.x + box.width < last + spacing
}

// Expects that the genes beside each knot face a close match, and that the new strands are what a
// cut at the tied knot makes. Returns how far the carried strand is seen to have slipped.
fn read_lineup(tab: BrowserTab, name: Str, worn: [Text], carried: [Text]) -> Int {
  (tops, bottoms) =
    (middles(tab, "{mother} .worn .swatch"), middles(tab, "{mother} .carried .swatch"))
  for knot in middles(tab, "{mother} .bead") {
    (top, bottom) = (tops.count(it => it < knot), bottoms.count(it => it < knot))
    expect are_in_line(knot, (tops[top - 1] + tops[top]) / 2.0)
    var shades_off = 0
    for (i, j) in [(top - 1, bottom - 1), (top, bottom)] {
      (upper, lower) = (pattern_and_shade(worn[i]), pattern_and_shade(carried[j]))
      expect are_in_line(tops[i], bottoms[j]) and upper.0 == lower.0
      shades_off += (upper.1 - lower.1).abs()
    }

    expect shades_off <= 2
  }

  [tied] = middles(tab, "{mother} [aria-pressed=true] .bead") else panic("not just one is tied")
  (top, bottom) = (tops.count(it => it < tied), bottoms.count(it => it < tied))
  expect tab.name_of(css("{mother} .knot[aria-pressed=true]"))
    == "Cross {name}'s strands after gene {top}"
  expect genes_drawn(tab, "{mother} .gold .tile") == worn[..top] + carried[bottom..]
  expect genes_drawn(tab, "{mother} .teal .tile") == carried[..bottom] + worn[top..]
  expect_ribbon(tab, "gold", tops[0], bottoms[bottoms.size - 1], tops[1] - tops[0])
  expect_ribbon(tab, "teal", bottoms[0], tops[tops.size - 1], tops[1] - tops[0])
  expect all_fit(tab, "{mother} .slider", ":is(.segment, .tile)")
  Int(top) - bottom
}

test "at every slip, each knot lies between matching genes, and the tied one makes the trade" {
  set_time_limit(120s)
  garden = match each(0..3) {
    0 => late_game()
    1 => overgrown(1)
    else => with_mother_pip("zLB wL sLP", "z.LLBPLB. wLL sLB")  // This one slips to the left.
  }

  lineup = garden.lineup(:mother)
  name = lineup.parent.name
  tab = open_still(garden)
  (worn, carried) =
    (genes_drawn(tab, "{mother} .worn .tile"), genes_drawn(tab, "{mother} .carried .tile"))

  (left, right) = ("Slide {name}'s strand left", "Slide {name}'s strand right")
  while tab.is_enabled(left) { tab.click(left) }
  var slips = List<Int>(), knots = 0
  loop {
    slips.push(read_lineup(tab, name, worn, carried))
    knots += tab.count(css("{mother} .knot"))
    if tab.is_disabled(right) { break }
    tab.click(right)
  }

  // The right arrow moves it to the right, and no place is left out.
  expect slips.size >= 3 and every i in 1..slips.size { slips[i - 1] < slips[i] }
  expect knots == lineup.places().size
}

test "a click on a knot ties that very one, whichever way the strands have slipped" {
  tab = open_still(Garden())
  (clicks, slip) = each((0, 1), (2, -1))
  for _ in 0..clicks { tab.click("Slide Burdock's strand left") }
  genes = genes_drawn(tab, "{mother} .worn .tile")
  for i, place in middles(tab, "{mother} .bead") {
    tab.click(css("{mother} .knot:nth-child({i + 1} of .knot)"))
    expect are_in_line(middles(tab, "{mother} [aria-pressed=true] .bead")[0], place)
    expect read_lineup(tab, "Burdock", genes, genes) == slip
  }
}

test "a strand that's held follows the pointer" {
  tab = open_still(Garden())
  before = middles(tab, "{mother} .carried .swatch")[0]
  grip = css("{mother} .carried")
  tab.point_at(grip, 250.0, 20.0)
  tab.pointer_down()
  tab.point_at(grip, 180.0, 20.0)
  expect are_in_line(middles(tab, "{mother} .carried .swatch")[0], before - 70.0)
}

test "a strand that's let go between two matches catches at the nearer, however far apart they are" {
  // These strands match when they're straight, and when they've slipped by two.
  tab = open_still(with_mother_pip("zL w.L. sL", "zL wL sL"))
  (genes, caught) = each((0.9, "Lined up straight"), (1.4, "Slipped by 2 genes"))
  expect tab.texts(css("{mother} .slip")) == ["Lined up straight"]
  tops = middles(tab, "{mother} .worn .swatch")
  grip = css("{mother} .carried")
  tab.point_at(grip, 100.0, 20.0)
  tab.pointer_down()
  tab.point_at(grip, 100.0 + genes * (tops[1] - tops[0]), 20.0)
  tab.pointer_up()
  expect tab.texts(css("{mother} .slip")) == [caught]
}

test "at 1280 wide, the tiles of a parent with 18 genes are 24 pixels or more, at every slip" {
  set_time_limit(120s)
  longest = "zLLLLLL wLLLLLL sLLLLLL"
  (worn, carried) = each((longest, longest), (longest, "zLL wL sL"), ("zLL wL sL", longest))
  tab = open_still(with_mother_pip(worn, carried))
  tab.resize(1280, 800)
  seat = each("Mother", "Father")
  tab.click("{seat}: Pip")

  card = "[aria-label={seat}]"
  while tab.is_enabled("Slide Pip's strand left") { tab.click("Slide Pip's strand left") }
  loop {
    widths = tab.bounding_boxes(css("{card} .card-back")).map(it => it.width)
    expect widths.size >= 44 and widths.all(it => it >= 24.0)
    expect all_fit(tab, "{card} .slider", ":is(.segment, .head, .tile, text)")
    if tab.is_disabled("Slide Pip's strand right") { break }
    tab.click("Slide Pip's strand right")
  }
}

test "short parents stay side by side, and the worn strand holds still as the other slides" {
  tab = open_still(Garden())
  tab.resize(1280, 800)
  expect tab.bounding_box(css(mother)).y == tab.bounding_box(css("[aria-label=Father]")).y
  before = middles(tab, "{mother} .worn .swatch")
  for _ in 0..2 {
    tab.click("Slide Burdock's strand left")
    expect middles(tab, "{mother} .worn .swatch") == before
  }
}
