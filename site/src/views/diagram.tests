import test_tabs { BrowserTab, css, open_tab }
import ../gardens { open_garden, overgrown }
import ../reading { drawn }

with test_tabs

test "a new repeat is traced to its brood, its parent and its source" {
  tab = open_tab("/")
  tab.click("Hatch their brood")
  tab.click("Quince's strand diagram")
  expect tab.texts(css(".diagram header small")) == ["from Sorrel", "from Burdock"]
  expect tab.texts(css("[data-strand=worn] .era"))
    == ["Brood 1, in Sorrel", "Long ago, in the wild"]
  expect tab.texts(css("[data-strand=carried] .era")) == ["Long ago, in the wild"]
  expect drawn(tab, ".diagram .segment") == drawn(tab, "[data-strand=worn] .tile")

  // The line runs from gene 7 to gene 6, and ends on the first row.
  expect tab.attribute(css(".offshoot:not(.wild) path"), "d") == "M308 23V33Q308 59 264 59"
  tab.click(css("[data-strand=worn] summary"))
  expect tab.texts(css("[data-strand=worn] details p"))[3]
    == "Gene 7 repeats gene 6. It began when Sorrel's strands crossed for brood 1."
}

test "the short sibling's repeats have lost their source" {
  tab = open_tab("/")
  tab.click("Hatch their brood")
  tab.click("Strands")
  tab.type("Caterpillar", "Mallow (brood 1)")
  expect tab.count(css("[data-strand=worn] .parted")) == 2
}

test "one that's been raised and let go still has its own diagram in the nursery" {
  tab = open_tab("/")
  tab.click("Hatch their brood")
  tab.click("Raise Pip")
  tab.click("Let Pip go")
  tab.click("Let go")
  tab.click("Pip's strand diagram")
  expect tab.texts(css(".diagram h2")) == ["Pip's worn strand", "Pip's carried strand"]
}

test "repeats from two generations have their own rows, the newest on top" {
  tab = open_tab("/")
  tab.click("Hatch their brood")
  tab.click("Raise Pip")
  tab.click("The pair")
  tab.click("Mother: Pip")
  while not tab.is_disabled("Slide Pip's strand right") { tab.click("Slide Pip's strand right") }
  tab.click("Hatch their brood")

  // Bobbin has the head of the strand from Burdock, and the tail of the one from Sorrel.
  tab.click("Bobbin's strand diagram")
  expect tab.texts(css("[data-strand=worn] .era"))
    == ["Brood 2, in Pip", "Brood 1, in Burdock", "Brood 1, in Sorrel", "Long ago, in the wild"]
  expect tab.count(css("[data-strand=worn] .offshoot circle[cx='264'][cy='59']")) == 1
  expect tab.count(css("[data-strand=worn] .offshoot circle[cx='88'][cy='95']")) == 1
}

// Expects a line from the copy at `at` to a dot on the row where it began, under the gene that it
// copies. Returns what the diagram should say of it in words.
fn expect_line(tab: BrowserTab, sheet: Str, strand: [Gene], at: Int) -> Text {
  (pattern, history) = (strand[at].pattern, strand[at].history)
  source =
    strand.find_where(it => it.pattern == pattern and it.history == history[..history.size - 1])
  (row, beginning) = match history[history.size - 1] {
    :wild(_) => ("Long ago, in the wild", "long ago, in the wild")
    :slip(brood, parent) =>
      ("Brood {brood}, in {parent}", "when {parent}'s strands crossed for brood {brood}")
  }

  kind = if source is none { ".offshoot.parted" } else { ".offshoot:not(.parted)" }
  line = "{sheet} {kind} path[d^='M{44 * (at + 1)} ']"
  x = 44 * ((source else at) + 1)
  y = tab.attribute(css("{line} + circle"), "cy") else "nowhere"
  expect tab.attribute(css("{line} + circle"), "cx") == "{x}"
  expect tab.count(css("{line}[d$=' {x} {y}']")) == 1
  expect tab.texts(css("{sheet} .era[transform='translate(0 {y})']")) == [row]

  copied = if source is some(i) { "gene {i + 1}" } else { "a gene that was traded away" }
  "Gene {at + 1} repeats {copied}. It began {beginning}."
}

test "after many generations, every repeat on both strands has its line and its sentence" {
  set_time_limit(120s)
  garden = overgrown(each(1, 2))
  subject = garden.lineup(:mother).parent
  tab = open_garden(garden)
  tab.click("{subject.name}'s strand diagram")
  for (kind, strand) in [("worn", subject.worn), ("carried", subject.carried)] {
    sheet = "[data-strand={kind}]"
    var stories = List<Text>()
    for at, gene in strand {
      is_original = tab.count(css("{sheet} .original[d^='M{44 * (at + 1)} ']")) == 1
      expect is_original == gene.history.is_empty()
      if not is_original { stories.push(expect_line(tab, sheet, strand, at)) }
    }

    expect tab.count(css("{sheet} .offshoot")) == stories.size
    tab.click(css("{sheet} summary"))
    expect tab.texts(css("{sheet} details p")) == stories
  }
}
