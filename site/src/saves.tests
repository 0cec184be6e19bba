// A save may have been damaged, or written by hand. One that play couldn't have made is refused.
import json { Json }
import test_tabs { BrowserTab, css, role }
import ./helpers/gardens { burdock, late_game, pip, save_before_names, sloe, teasel }
import ./helpers/playing { open_save }
import ./rules/anatomy { can_walk }
import ./rules/breeds { Breed }
import ./rules/caterpillar { Birth, Caterpillar, name_for }
import ./rules/garden { Garden }
import ./rules/trade { Crossing }

// These have a saved garden's fields and none of its rules, so that a test can write anything.
data LooseLineup { parent: Caterpillar, crossing: Crossing? }
data LooseYoungster { caterpillar: Caterpillar, smudged: List<Int>, is_raised: Bool }
data LooseFind { breed: Breed, caterpillar: Caterpillar }

data Save {
  adults: List<Caterpillar>,
  mother: LooseLineup,
  father: LooseLineup,
  young: List<LooseYoungster>,
  broods: Int,
  finds: List<LooseFind>,
  nicknames: Map<Int, Text> = Map(),
}

Save is Json

// The adults are Damson, Bobbin, Pip and the wild three, and the pair is Bobbin and Sorrel. Of the
// young, Damson has eaten twice and been raised, and the others haven't.
fn save_after(damage: fn(edit Save)) -> Text {
  var save = json.decode<Save>(json.encode(late_game())) catch _ { panic("the fields differ") }
  damage(edit save)
  json.encode(save)
}

fn is_refused(damage: fn(edit Save)) -> Bool { json.try_decode<Garden>(save_after(damage)) is none }

test "an undamaged save reads back as it was" {
  expect json.try_decode<Garden>(save_after((edit _) => {})) == late_game()
}

test "strands that can cross must have a knot" {
  expect is_refused((edit it) => it.mother.crossing = none)
  expect is_refused((edit it) => it.father.crossing = none)
}

test "the wild ones must all be there, as they were" {
  expect is_refused((edit it) => it.adults.clear())
  expect is_refused((edit it) => _ = it.adults.pop())
  expect is_refused((edit it) => it.adults[5].carried = it.adults[3].carried)
}

test "each adult can walk, and has an id and a name of its own" {
  expect is_refused((edit it) => it.adults[2].worn[2].form = :bud)
  expect is_refused((edit it) => it.adults.push(it.adults[2]))
  expect is_refused((edit it) => it.adults[2].name = "Bobbin")
  expect is_refused((edit it) => it.adults[2].birth = none)

  // The next brood would hand out this id again.
  expect is_refused((edit it) => it.adults[2] = reborn(it.adults[2], id: 15, brood: 4))
  expect not is_refused((edit it) => it.adults[2] = reborn(it.adults[2], id: 10, brood: 2))
}

fn reborn(like: Caterpillar, id: Size, brood: Int) -> Caterpillar {
  birth = Birth { brood, worn_from: "Pip", carried_from: "Sorrel" }
  Caterpillar { ..like, id, name: name_for(id), birth }
}

test "a youngster, and one in the field guide, are held to the same" {
  expect is_refused((edit it) => it.young[1].caterpillar.name = "Pip")
  expect is_refused((edit it) => it.finds[0].caterpillar.name = "Mallow")
}

test "the pair must be two different adults" {
  expect is_refused((edit it) => it.father = it.mother)
  expect is_refused((edit it) => _ = it.adults.remove(1))
  expect is_refused((edit it) => it.adults[1].worn[0].form = :part)
}

test "the nursery must hold the latest brood" {
  expect is_refused((edit it) => it.broods = each(-5, 0, 2, 4, Int.max_value()))
  expect is_refused((edit it) => it.young.clear())
  expect is_refused((edit it) => it.young.push(it.young[3]))
  expect is_refused((edit it) => it.young[2] = it.young[1])
}

test "a youngster's meals must fit its strand and its appetite" {
  expect is_refused((edit it) => it.young[0].smudged = [each(40, 14, -1, 0)])
  expect is_refused((edit it) => it.young[0].smudged += it.young[0].smudged)
}

test "a youngster is on the branch only if it was raised, and then unchanged" {
  expect is_refused((edit it) => it.young[0].is_raised = false)
  expect is_refused((edit it) => it.young[0].caterpillar.worn[0].form = :part)
}

test "one that's short of legs can't have been raised" {
  expect not can_walk(late_game().young[1].caterpillar.worn)
  expect is_refused((edit it) => it.young[1].is_raised = true)
}

test "the field guide has each breed once, and a true example of it" {
  expect is_refused((edit it) => it.finds.push(it.finds[0]))
  expect is_refused((edit it) => it.finds[0].breed = :chandelier)
}

test "each repeat must have begun in a brood that has hatched" {
  expect is_refused((edit it) => it.adults[2].worn[2].history = [])
  brood = each(0, 4, Int.min_value())
  expect is_refused((edit it) => it.adults[2].worn[2].history = [:slip(brood, "Burdock")])
}

test "a nickname must fit the limit, and belong to one that's been raised" {
  expect not is_refused((edit it) => it.nicknames[pip] = "Marmalade Sunset")
  expect is_refused((edit it) => it.nicknames[pip] = each("", "Marmalade Moonbow"))
  expect is_refused((edit it) => it.nicknames[each(-1, burdock, teasel, sloe, 15)] = "Sir Boots")
}

test "the page warns of a refused save, keeps a copy, and plays on" with test_tabs {
  damaged = save_after((edit it) => match each(0..4) {
    0 => it.young[0].smudged = [40]
    1 => it.broods = -5
    2 => it.adults.clear()
    else => it.father = it.mother
  })

  tab = open_save(damaged)
  expect tab.is_visible("Your saved garden couldn't be read, so this is a new one.")
  tab.click("Hatch their brood")
  expect tab.texts(css(".youngster h2")) == ["Pip", "Mallow", "Quince", "Tansy"]
  expect tab.stored(:local, "garden.unread") == damaged
}

const warning = "Your saved garden couldn't be read, so this is a new one."

fn open_junk() -> BrowserTab {
  tab = open_save("junk")
  expect tab.is_visible(warning)
  tab
}

fn expect_junk_put_aside(tab: BrowserTab) {
  expect not tab.is_visible(warning)
  tab.reload()
  expect not tab.is_visible(warning)
  expect tab.stored_keys(:local) == ["garden", "garden.unread"]
  expect tab.stored(:local, "garden.unread") == "junk"
}

test "starting over ends the warning for good, and keeps the refused text" with test_tabs {
  tab = open_junk()
  tab.click("New garden")
  tab.click("Start over")
  expect_junk_put_aside(tab)
  expect tab.stored(:local, "garden") == json.encode(Garden())
}

test "so does any first move, whether or not it leaves the garden like a new one" with test_tabs {
  controls: List<Text> = each(
    ["Hatch their brood"],
    ["Slide Burdock's strand left"],
    ["Mother: Teasel"],
    ["Mother: Burdock"],
    ["Father: Sorrel"],
    ["Cross Burdock's strands after gene 5"],
    ["Cross Burdock's strands after gene 2"],
    ["New garden", "Start over", "New garden", "Start over"],
  )
  tab = open_junk()
  for control in controls { tab.click(control) }
  expect_junk_put_aside(tab)
}

test "a second refused save is put aside too, and doesn't replace the first" with test_tabs {
  tab = open_junk()
  tab.click("Hatch their brood")
  tab.store(:local, "garden", "more junk")
  tab.reload()
  expect tab.is_visible(warning)
  tab.click("Father: Teasel")
  expect not tab.is_visible(warning)
  expect tab.stored(:local, "garden.unread") == "junk"
  expect tab.stored(:local, "garden.unread.2") == "more junk"
}

test "until there's a move, the refused text stays where it is" with test_tabs {
  tab = open_junk()
  for control in ["Nursery", "New garden", "Cancel"] { tab.click(control) }
  expect tab.is_visible(warning) and tab.stored(:local, "garden") == "junk"
}

test "starting over doesn't lose the refused text when there's no room to copy it" with test_tabs {
  tab = open_junk()
  tab.set_storage_full(true)
  tab.click("New garden")
  tab.click("Start over")
  expect tab.stored(:local, "garden") == "junk"
  expect tab.has_text(role(:alert), "couldn't be saved")
  expect tab.texts(css(".parent h2")) == ["Burdock the mother", "Sorrel the father"]
}

test "a garden that was saved before there were nicknames reads back as it was" {
  opened = json.try_decode<Garden>(save_before_names) else panic("it was refused")
  expect opened.everyone().map(it => opened.name_of(it))
    == ["Bobbin", "Fig", "Juniper", "Nib", "Pip", "Burdock", "Sorrel", "Teasel"]
  expect json.encode(opened) == save_before_names.trim()
}
