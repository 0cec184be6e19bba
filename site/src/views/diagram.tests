import test_tabs { BrowserTab, css }
import ../helpers/gardens { overgrown, with_mother_twice_pip, with_original_pip }
import ../helpers/playing { hatched, open_garden }
import ../helpers/reading { drawn }
import ../rules/notation { spell }
import ../rules/trade { Crossing }

with test_tabs

test "a new repeat is traced to its brood, its parent and its source" {
  tab = hatched()
  tab.click("Quince's strand diagram")
  expect tab.texts(css(".diagram header small")) == ["from Sorrel", "from Burdock"]
  expect tab.texts(css("[data-strand=worn] .era"))
    == ["Brood 1, in Sorrel", "Long ago, in the wild"]
  expect tab.texts(css("[data-strand=carried] .era")) == ["Long ago, in the wild"]
  expect drawn(tab, ".diagram .segment") == drawn(tab, "[data-strand=worn] .tile")

  // The line runs from gene 7 to gene 6, and ends on the first row.
  expect tab.attribute(css(".offshoot:not(.wild) path"), "d") == "M308 23V39Q308 49 298 49L264 49"
  tab.click(css("[data-strand=worn] summary"))
  expect tab.texts(css("[data-strand=worn] details p"))[3]
    == "Gene 7 repeats gene 6. It began when Sorrel's strands crossed for brood 1."
}

test "the short sibling's repeats have lost their source" {
  tab = hatched()
  tab.click("Strands")
  tab.type("Caterpillar", "Mallow (brood 1)")
  expect tab.count(css("[data-strand=worn] .parted")) == 2
}

test "a strand with no copies has just a straight line for each gene" {
  tab = open_garden(with_original_pip("zL wL sL"))
  tab.click("Strands")
  sheet = "[data-strand=worn]"
  expect tab.texts(css("{sheet} h2")) == ["Pip's worn strand"]
  expect tab.count(css("{sheet} .original")) == 3
  for x in [44, 88, 132] {
    expect tab.count(css("{sheet} .original[d='M{x} 23V45']")) == 1
  }

  expect tab.count(css("{sheet} :is(.offshoot, .band, .era)")) == 0
  tab.click(css("{sheet} summary"))
  expect tab.texts(css("{sheet} details p")) == ["It has none."]
}

test "one that's been raised and let go still has its own diagram in the nursery" {
  tab = hatched()
  tab.click("Raise Pip")
  tab.click("Let Pip go")
  tab.click("Let go")
  tab.click("Pip's strand diagram")
  expect tab.texts(css(".diagram h2")) == ["Pip's worn strand", "Pip's carried strand"]
}

test "repeats from two generations have their own rows, the newest on top" {
  tab = hatched()
  tab.click("Raise Pip")
  tab.click("The pair")
  tab.click("Mother: Pip")
  while not tab.is_disabled("Slide Pip's strand right") { tab.click("Slide Pip's strand right") }
  tab.click("Hatch their brood")

  // Bobbin has the head of the strand from Burdock, and the tail of the one from Sorrel.
  tab.click("Bobbin's strand diagram")
  expect tab.texts(css("[data-strand=worn] .era"))
    == ["Brood 2, in Pip", "Brood 1, in Burdock", "Brood 1, in Sorrel", "Long ago, in the wild"]
  expect tab.count(css("[data-strand=worn] .offshoot circle[cx='264'][cy='49']")) == 1
  expect tab.count(css("[data-strand=worn] .offshoot circle[cx='88'][cy='93']")) == 1
}

fn number(tab: BrowserTab, selector: Str, name: Str) -> Int {
  tab.attribute(css(selector), name)?.to_int() else panic("{selector} has no {name}")
}

// Returns the label of each band that's at this height.
fn eras_at(tab: BrowserTab, sheet: Str, y: Int) -> List<Text> {
  bands = tab.bounding_boxes(css("{sheet} .band"))
  words = tab.bounding_boxes(css("{sheet} .era p"))
  var labels = List<Text>()
  for i, label in tab.texts(css("{sheet} .era")) {
    band = "{sheet} .band:nth-child({i + 1} of .band)"
    (top, height) = (number(tab, band, "y"), number(tab, band, "height"))
    expect bands[i].y < words[i].y + words[i].height / 2.0 < bands[i].y + bands[i].height
    if top <= y <= top + height { labels.push(label) }
  }

  labels
}

// A line comes down its own column, and then runs level to its dot.
data Line { x: Int, dot_x: Int, dot_y: Int }

fn lines(tab: BrowserTab, sheet: Str) -> List<Line> {
  List.filled_by(tab.count(css("{sheet} .offshoot")), i => {
    offshoot = "{sheet} .offshoot:nth-child({i + 1} of .offshoot)"
    (dot_x, dot_y) =
      (number(tab, "{offshoot} circle", "cx"), number(tab, "{offshoot} circle", "cy"))
    path = tab.attribute(css("{offshoot} path"), "d") else ""
    x = path.cut(' ').0.strip_prefix("M")?.to_int() else panic("{path} has no start")
    turn_x = x + 10 * (dot_x - x).sign()
    expect path == "M{x} 23V{dot_y - 10}Q{x} {dot_y} {turn_x} {dot_y}L{dot_x} {dot_y}"
    Line { x, dot_x, dot_y }
  })
}

// No two lines share a column, or come within a dot's width of the same level. So a line meets
// another's dot only if that one copies its gene, and then the dot is on its straight part.
fn expect_lines_apart(all: [Line]) {
  for i, line in all {
    for j, other in all {
      if i == j { continue }
      expect line.x != other.x and (line.dot_y - other.dot_y).abs() >= 16
      if other.dot_x == line.x { expect other.dot_y < line.dot_y - 10 }
    }
  }
}

test "when one trade copies two genes, each line runs apart to a dot of its own" {
  var garden = with_mother_twice_pip()
  garden.cross_at(:mother, Crossing { top: 3, bottom: 1 })
  garden.hatch()
  child = garden.young[0].caterpillar
  expect spell(child.worn) == "z.LLLL. w.L. sL"

  tab = open_garden(garden)
  tab.click("Strands")
  all = lines(tab, "[data-strand=worn]")
  newest = all.filter(it => eras_at(tab, "[data-strand=worn]", it.dot_y) == ["Brood 2, in Pip"])
  expect newest.map(it => (it.x / 44, it.dot_x / 44)) == [(4, 2), (5, 3)]
  expect_lines_apart(all)
}

// Expects a line from the copy at `at` to a dot on the row where it began, under the gene that it
// copies. Returns what the diagram should say of it in words.
fn expect_line(tab: BrowserTab, sheet: Str, strand: [Gene], at: Int) -> Text {
  (pattern, history) = (strand[at].pattern, strand[at].history)
  source =
    strand.find_where(it => it.pattern == pattern and it.history == history[..history.size - 1])
  (row, beginning) = match history[history.size - 1] {
    :wild(_) => ("Long ago, in the wild", "long ago, in the wild")
    :slip(brood, parent) =>
      ("Brood {brood}, in {parent}", "when {parent}'s strands crossed for brood {brood}")
  }

  kind = if source is none { ".offshoot.parted" } else { ".offshoot:not(.parted)" }
  line = "{sheet} {kind} path[d^='M{44 * (at + 1)} ']"
  x = 44 * ((source else at) + 1)
  y = tab.attribute(css("{line} + circle"), "cy") else "nowhere"
  expect tab.attribute(css("{line} + circle"), "cx") == "{x}"
  expect tab.count(css("{line}[d$='L{x} {y}']")) == 1
  expect eras_at(tab, sheet, y.to_int() else panic("it has no dot")) == [row]

  copied = if source is some(i) { "gene {i + 1}" } else { "a gene that was traded away" }
  "Gene {at + 1} repeats {copied}. It began {beginning}."
}

test "after many generations, every repeat on both strands has its line and its sentence" {
  set_time_limit(120s)
  garden = overgrown(each(1, 2))
  subject = garden.lineup(:mother).parent
  tab = open_garden(garden)
  tab.click("{subject.name}'s strand diagram")
  for (kind, strand) in [("worn", subject.worn), ("carried", subject.carried)] {
    sheet = "[data-strand={kind}]"
    var stories = List<Text>()
    for at, gene in strand {
      is_original = tab.count(css("{sheet} .original[d^='M{44 * (at + 1)} ']")) == 1
      expect is_original == gene.history.is_empty()
      if not is_original { stories.push(expect_line(tab, sheet, strand, at)) }
    }

    expect tab.count(css("{sheet} .offshoot")) == stories.size
    expect_lines_apart(lines(tab, sheet))
    tab.click(css("{sheet} summary"))
    expect tab.texts(css("{sheet} details p")) == stories
  }
}
