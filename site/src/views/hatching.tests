import test_tabs { BrowserTab, css }
import ../helpers/gardens { pip, with_young, with_young_pip }
import ../helpers/playing { aim_for, feed, hatched, of_pip, of_young, open_garden }
import ../rules/breeds { Breed }
import ../rules/caterpillar { name_for }

with test_tabs

fn hatch_again(tab: BrowserTab) {
  tab.click("The pair")
  tab.click("Hatch their brood")
}

// This leaves out the toasts, which move into a dialog while it's open.
fn question(tab: BrowserTab) -> Text { tab.texts(css("dialog > :is(h2, p)")).join(" ") }

// Returns those of the first brood, and then the breeds, that the question mentions anywhere.
fn mentioned(tab: BrowserTab) -> List<Text> {
  words = List.filled_by(4, egg => name_for(pip + egg)) + Breed.all.map(it => Text(it.title))
  words.filter(it => question(tab).contains(it))
}

test "hatching asks before it drops a new breed, though nobody has eaten" {
  tab = hatched()
  before = tab.stored(:local, "garden")
  hatch_again(tab)
  expect tab.is_visible("Leave Pip and Quince behind?")
  expect mentioned(tab) == ["Pip", "Quince", "Spare Boots"]
  expect tab.has_text(css("dialog"), "a breed that your field guide still lacks: Spare Boots.")
  tab.click("Back to the nursery")
  expect tab.stored(:local, "garden") == before

  hatch_again(tab)
  tab.click("Hatch anyway")
  expect tab.texts(css(".youngster h2")) == ["Bobbin", "Fig", "Juniper", "Nib"]
}

test "hatching again asks first, if it would lose one that's been fed" {
  tab = hatched()
  tab.click(of_pip("[data-leaf=Thistle]"))
  hatch_again(tab)
  expect tab.has_text(css("dialog"), "Pip")
  tab.click("Back to the nursery")
  expect tab.is_visible("Raise Pip")
  hatch_again(tab)
  tab.click("Hatch anyway")
  expect tab.texts(css(".youngster h2")) == ["Bobbin", "Fig", "Juniper", "Nib"]
}

test "there's no question about one that hasn't eaten, once the field guide has its breed" {
  tab = hatched()
  tab.click("Raise Pip")
  hatch_again(tab)
  expect tab.texts(css(".youngster h2")) == ["Bobbin", "Fig", "Juniper", "Nib"]
}

test "hatching asks about one whose advice is Raise, though the field guide has its breed" {
  tab = hatched()
  tab.click("Raise Pip")
  aim_for(tab, "Spare Boots")
  hatch_again(tab)
  expect tab.is_visible("Leave Quince behind?") and mentioned(tab) == ["Quince"]
  expect not question(tab).contains("field guide")
  tab.click("Back to the nursery")

  // Quince has a chance of a lamp, but its advice is a leaf.
  aim_for(tab, each("Unicorn", "Night Light"))
  hatch_again(tab)
  expect tab.texts(css(".youngster h2")) == ["Bobbin", "Fig", "Juniper", "Nib"]
}

test "one that has eaten is named, with no breed if it's of none that's missing" {
  tab = hatched()
  tab.click("Raise Pip")
  tab.click(of_young("Quince", "[data-leaf=Glowwort]"))
  hatch_again(tab)
  expect tab.is_visible("Leave Quince behind?") and mentioned(tab) == ["Quince"]
  expect not question(tab).contains("field guide")
}

test "one that can't be raised isn't named, though it has eaten and has a spare pair" {
  tab = hatched()
  feed(tab, "Pip", "Cress")
  hatch_again(tab)
  expect mentioned(tab) == ["Quince", "Spare Boots"]
}

test "three names make a proper list" {
  tab = open_garden(with_young(["zLL wL sL", "z. wL sL", "zL wLL sL", "zL wL sLL"]))
  tab.click("Hatch their brood")
  expect tab.is_visible("Leave Pip, Quince and Tansy behind?")
  expect mentioned(tab) == ["Pip", "Quince", "Tansy", "Spare Boots"]
}

test "each missing breed is listed once" {
  tab = open_garden(with_young_pip("zLLP wL sLP", "zL wL sL"))
  tab.click("Hatch their brood")
  expect tab.has_text(
    css("dialog"),
    "4 breeds that your field guide still lacks: Spare Boots, Unicorn, Night Light and Patchwork.",
  )
}

test "a second Enter on the button isn't a yes" {
  tab = hatched()
  tab.click("The pair")
  tab.press_in("Hatch their brood", "enter")
  tab.press("enter")
  expect tab.texts(css(".youngster h2")) == ["Pip", "Mallow", "Quince", "Tansy"]
}

test "once the names run out they start again with a number, and the first Pip is still Pip" {
  set_time_limit(120s)
  tab = hatched()
  tab.click("Raise Pip")
  for _ in 0..11 { hatch_again(tab) }
  expect tab.texts(css(".youngster h2")) == ["Pip 2", "Mallow 2", "Quince 2", "Tansy 2"]
  expect tab.texts(css(".adult h3")) == ["Pip", "Burdock", "Sorrel", "Teasel"]
}
