import test_tabs { BrowserTab, css }
import ../rules/breeds { Breed }
import ../rules/caterpillar { name_for }
import ./nursery { hatched }

with test_tabs

fn hatch_again(tab: BrowserTab) {
  tab.click("The pair")
  tab.click("Hatch their brood")
}

// Returns those of the first brood, and then the breeds, that the question mentions anywhere.
fn mentioned(tab: BrowserTab) -> List<Text> {
  words = List.filled_by(4, egg => name_for(3 + egg)) + Breed.all.map(it => Text(it.title))
  words.filter(it => tab.has_text(css("dialog"), it))
}

test "hatching asks before it drops a new breed, though nobody has eaten" {
  tab = hatched()
  before = tab.stored(:local, "garden")
  hatch_again(tab)
  expect tab.is_visible("Leave Pip and Quince behind?")
  expect mentioned(tab) == ["Pip", "Quince", "Spare Boots"]
  tab.click("Back to the nursery")
  expect tab.stored(:local, "garden") == before

  hatch_again(tab)
  tab.click("Hatch anyway")
  expect tab.texts(css(".youngster h2")) == ["Bobbin", "Fig", "Juniper", "Nib"]
}
