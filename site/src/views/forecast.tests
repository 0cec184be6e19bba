// The chances and the advice, read back from each screen that shows them.
import json
import test_tabs { BrowserTab, css, open_tab }
import ../helpers/gardens { pip, with_adults, with_every_breed, with_mother_pip, with_young_pip }
import ../helpers/playing { aim_for, best_knot, feed, hatched, of_pip, open_garden }
import ../rules/dice { loaded }
import ../rules/garden { Garden, Seat }

with test_tabs

// Returns each youngster's chance and advice, and expects just the advised button to be marked.
fn nursery(tab: BrowserTab) -> List<Text> {
  tab.texts(css(".youngster h2")).map(name => {
    card = "[aria-label='Young {name}']"
    advice = tab.texts(css("{card} .advice strong"))
    expect tab.texts(css("{card} .best")) == advice.map(_ => Text("Best"))
    for step in advice {
      button = if step == "Raise" { ".raise" } else { "[data-leaf={step}]" }
      expect tab.count(css("{card} {button}.advised .best")) == 1
    }

    (tab.texts(css("{card} .chance")) + advice).join(", ")
  })
}

test "with no aim, no screen shows a chance or advice" {
  tab = hatched()
  for screen in ["Nursery", "The pair"] {
    tab.click(screen)
    expect tab.count(css(".chance, .advice, .advised, .best")) == 0
  }
}

test "Pip's chance of a horn is 50% until the second thistle settles it" {
  tab = open_tab("/")
  aim_for(tab, "Unicorn")
  tab.click("Hatch their brood")
  expect nursery(tab) == ["50%, Thistle", "no chance", "no chance", "no chance"]
  feed(tab, "Pip", "Thistle")
  expect nursery(tab)[0] == "50%, Thistle"

  var (before, endings) = (tab.stored(:local, "garden"), Set<Text>())
  for _ in 0..12 {
    tab.store(:local, "garden", before)
    feed(tab, "Pip", "Thistle")
    endings.add("{tab.texts(of_pip(".tone-special"))[0]}: {nursery(tab)[0]}")
  }

  expect endings.keys().sorted() == ["1 horn: certain, Raise", "2 horn buds: no chance"]
}

test "any new breed is one that the field guide lacks just now" {
  tab = hatched()
  aim_for(tab, "Any new breed")
  expect nursery(tab) == ["certain, Raise", "no chance", "certain, Raise", "no chance"]
  tab.click("Raise Pip")
  expect nursery(tab) == ["", "no chance", "50%, Glowwort", "no chance"]
}

test "the advice is the best leaf, then the quickest, and then the leftmost" {
  (breed, genes, shown) = each(
    ("Patchwork", "zLB wLLB sLP", "77%, Cress"),
    ("Paddler", "zLL wLB sL", "50%, Cress"),
    ("Moon Pilgrim", "zLLLLLB wLLLLLB sLLLLLB", "under 1%, Thistle"),
  )
  tab = open_garden(with_young_pip(genes, "zL wL sL"))
  tab.click("Nursery")
  aim_for(tab, breed)
  expect nursery(tab)[0] == shown
}

test "a youngster has only the leaves that it has room for" {
  // Two meals leave it wearing zLB wLLB sLP.
  var garden = with_young_pip("zLL wLLL sLP", "zL wL sL")
  garden.feed(pip, :zigzag, loaded(1))
  garden.feed(pip, :wave, loaded(2))
  tab = open_garden(garden)
  tab.click("Nursery")
  aim_for(tab, "Patchwork")
  expect nursery(tab)[0] == "50%, Thistle"
  aim_for(tab, "Stag")
  expect nursery(tab)[0] == "no chance"
}

test "choosing an aim changes no leaf's odds, and advice moves no leaf as it comes and goes" {
  tab = hatched()
  tab.set_reduced_motion(true)
  odds = tab.texts(css(".odds"))
  aim_for(tab, "Unicorn")
  expect tab.texts(css(".odds")) == odds
  leaves = leaves_on_card(tab)
  aim_for(tab, "Paddler")
  expect nursery(tab)[0] == "no chance" and leaves_on_card(tab) == leaves
}

fn leaves_on_card(tab: BrowserTab) -> List<(F64, F64)> {
  card = tab.bounding_box(of_pip(""))
  tab.bounding_boxes(of_pip(".leaf")).map(it => (it.x - card.x, it.y - card.y))
}

// Returns the chances of the mother's two new strands, of the father's, and then of the brood.
fn pair(tab: BrowserTab) -> Text {
  ["Mother", "Father"]
      .flat_map(seat => ["gold", "teal"].map(color => "[aria-label={seat}] .{color}"))
      .flat_map(place => tab.texts(css("{place} .chance")))
      .join(", ")
    + "; {tab.texts(css(".brood .chance")).join(", ")}"
}

test "the new strands and the brood show their chances, which follow the knots" {
  tab = open_tab("/")
  aim_for(tab, "Unicorn")
  expect pair(tab) == "50%, no chance, no chance, no chance; 50%"
  tab.click("Cross Burdock's strands after gene 5")
  expect pair(tab) == "no chance, no chance, no chance, no chance; no chance"

  aim_for(tab, "Paddler")
  expect pair(tab) == "50%, no chance, no chance, no chance; 50%"
  tab.click("Cross Sorrel's strands after gene 3")
  expect pair(tab) == "50%, no chance, 50%, no chance; 75%"
  for _ in 0..2 { tab.click("Slide Sorrel's strand left") }
  expect pair(tab) == "50%, no chance, no chance, 50%; 75%"

  tab.click("Hatch their brood")
  expect nursery(tab) == ["50%, Cress", "no chance", "no chance", "50%, Cress"]
}

// Returns each parent's name and knot, as they're saved.
fn seated(tab: BrowserTab) -> List<Text> {
  garden = json.try_decode<Garden>(tab.stored(:local, "garden") else "") else panic("no save")
  Seat.all.map(seat => {
    lineup = garden.lineup(seat)
    at = lineup.crossing else return "{lineup.parent.name} whole"
    "{lineup.parent.name} ({at.top}, {at.bottom})"
  })
}

test "Best knot moves just that parent's strands, and is off if it has no chance" {
  tab = open_tab("/")
  expect tab.count(best_knot("Mother")) == 0
  aim_for(tab, "Unicorn")
  expect tab.is_disabled(best_knot("Father"))
  tab.click(best_knot("Mother"))
  expect seated(tab) == ["Burdock (1, 2)", "Sorrel (6, 5)"]

  aim_for(tab, "Night Light")
  expect tab.is_disabled(best_knot("Mother"))
  tab.click(best_knot("Father"))
  expect seated(tab) == ["Burdock (1, 2)", "Sorrel (5, 6)"]
}

test "the best knot can give up one youngster, to make the other likelier than both were" {
  tab = open_garden(with_mother_pip("z.LL. w.L. sL", "z.LL. w.L. sL"))
  aim_for(tab, "Unicorn")
  expect pair(tab) == "50%, 50%, no chance, no chance; 75%"
  tab.click(best_knot("Mother"))
  expect seated(tab)[0] == "Pip (1, 2)" and pair(tab) == "no chance, 77%, no chance, no chance; 77%"
}

test "strands that can't cross have the chances of being passed on whole, and no best knot" {
  tab = open_garden(with_mother_pip("zLP wPL sL", "z.. w.P sP"))
  aim_for(tab, "Unicorn")
  expect pair(tab) == "certain, no chance, no chance, no chance; certain"
  expect tab.is_disabled(best_knot("Mother"))
}

fn branch(tab: BrowserTab) -> Text {
  chances = tab.texts(css(".adult .chance"))
  names = tab.texts(css(".adult h3"))
  List.filled_by(names.size, i => "{names[i]} {chances.get(i) else "-"}").join(", ")
}

test "the branch shows each adult's chance at its best knot, best first" {
  tab = open_tab("/")
  aim_for(tab, "Unicorn")
  expect branch(tab) == "Burdock 50%, Teasel 50%, Sorrel no chance"
  aim_for(tab, "Night Light")
  expect branch(tab) == "Sorrel 50%, Teasel 50%, Burdock no chance"
  aim_for(tab, "Stag")
  expect branch(tab) == "Burdock no chance, Sorrel no chance, Teasel no chance"
  aim_for(tab, "Nothing")
  expect branch(tab) == "Burdock -, Sorrel -, Teasel -"
}

test "the branch follows who is on it, and what the field guide lacks" {
  tab = hatched()
  aim_for(tab, "Any new breed")
  expect branch(tab) == "Burdock certain, Sorrel certain, Teasel certain"
  tab.click("Raise Pip")
  expect branch(tab) == "Pip 50%, Burdock 50%, Sorrel 50%, Teasel 50%"
  tab.click("Let Pip go")
  tab.click("Let go")
  expect branch(tab) == "Burdock 50%, Sorrel 50%, Teasel 50%"
}

test "the branch goes by the strands, when another tab's garden has the same names" {
  var (first, second) = (with_adults(["z.LL. w.L. sL"]), with_adults(["zL wL sL"]))
  first.aim_for(:breed(:unicorn))
  second.aim_for(:breed(:unicorn))
  tab = open_garden(first)
  expect branch(tab) == "Pip 77%, Burdock 50%, Teasel 50%, Sorrel no chance"
  tab.store(:local, "garden", json.encode(second))
  expect branch(tab) == "Burdock 50%, Teasel 50%, Pip no chance, Sorrel no chance"
}

test "Best pair seats the first two at their best knots, in one move" {
  tab = open_tab("/")
  expect not tab.is_visible("Best pair")
  aim_for(tab, "Unicorn")
  seats: List<Text> =
    each([], ["Father: Burdock"], ["Mother: Teasel", "Father: Burdock"], ["Mother: Teasel"])
  for control in seats { tab.click(control) }
  tab.click("Best pair")
  expect seated(tab) == ["Burdock (1, 2)", "Teasel (1, 2)"]
  expect pair(tab) == "no chance, 50%, no chance, 50%; 75%"
}

test "Best pair is off if no adult has a chance, and the page says that it takes longer" {
  tab = open_tab("/")
  aim_for(tab, "Unicorn")
  expect tab.is_enabled("Best pair") and tab.count(css(".out-of-reach")) == 0
  aim_for(tab, "Stag")
  expect tab.is_disabled("Best pair")
  expect tab.has_text(css(".out-of-reach"), "this takes more than one brood")
}

test "for any new breed, Best pair follows the field guide" {
  tab = hatched()
  aim_for(tab, "Any new breed")
  tab.click("Raise Pip")
  tab.click("The pair")
  tab.click("Best pair")
  expect seated(tab) == ["Pip (5, 3)", "Burdock (1, 2)"] and pair(tab).ends_with("; 75%")
}

test "a parent whose strands are best left straight is seated that way" {
  tab = open_garden(with_adults(["z.LLL. w.L. sL", "z.LL. w.L. sL"]))
  aim_for(tab, "Unicorn")
  expect branch(tab) == "Pip 95%, Bobbin 77%, Burdock 50%, Teasel 50%, Sorrel no chance"
  tab.click("Best pair")
  expect seated(tab) == ["Pip (1, 1)", "Bobbin (1, 2)"]
  expect pair(tab) == "77%, 77%, no chance, 77%; 98%"
}

test "Best pair can seat one that can't cross, and a partner that has no chance" {
  tab = open_garden(with_mother_pip("zLPPP wPL sL", "s."))
  for control in ["Mother: Teasel", "Father: Pip"] { tab.click(control) }
  aim_for(tab, "Stag")
  tab.click("Best pair")
  expect seated(tab) == ["Pip whole", "Burdock (1, 1)"] and pair(tab).ends_with("; certain")
}

test "once the field guide is complete, no number of broods would bring a new breed" {
  tab = open_garden(with_every_breed())
  aim_for(tab, "Any new breed")
  expect tab.is_disabled("Best pair") and pair(tab).ends_with("; no chance")
  expect tab.texts(css(".out-of-reach"))
    == ["Your field guide is complete, so there's no new breed to aim for."]
  expect tab.texts(css(".adult .chance")) == List.filled(15, Text("no chance"))
}
