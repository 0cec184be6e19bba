// A caterpillar, and the three wild ones that every garden starts with.
import ./gene { Gene, Pattern, Strand }
import ./repeats { is_traced }

// It has two strands. Its body follows `worn`, and `carried` shows only in its young.
// `name` is the one that it hatched with, and never changes, so a birth or a repeat can recall a
// parent by it. The player may have given it another, so show `Garden.name_of`.
pub data Caterpillar {
  key id: Size,
  name: Text,
  birth: Birth? = none,
  worn: Strand,
  carried: Strand,
}

pub data Birth { brood: Int, worn_from: Text, carried_from: Text }

pub const wild_count = 3
pub const brood_size = 4

const names: List<Text> = """
  Burdock Sorrel Teasel Pip Mallow Quince Tansy Bobbin Fig Juniper Nib Damson Wren Sloe Thimble
  Vetch Inky Clove Dabble Heather Blot Plum Yarrow Ditto Comfrey Mote Iris Noodle Bilberry Echo
  Fennel Scribble Lupin Crumb Woad Medlar Tuft Aster Doodle Rue Pickle Orris Twill Bramley
  """.words()
  .list()
  .map(it => Text(it))

// Once the names run out they start again with a number, so that no two are alike.
pub fn name_for(id: Size) -> Text {
  (name, round) = (names[id % names.size], id / names.size)
  if round == 0 { name } else { "{name} {round + 1}" }
}

// So the name that a parent hatched with tells which one it was, however long the game.
pub proof fn names_differ(a: Size, b: Size) {
  claim if name_for(a) == name_for(b) { a == b }
}

// Each has repeats of two patterns, so any two of them have one in common.
pub fn wild_caterpillar(id: Size) -> Caterpillar {
  strand = wild_run(:zigzag, id != 1) + wild_run(:wave, id != 2) + wild_run(:spot, id != 0)
  Caterpillar { id, name: name_for(id), worn: strand, carried: strand }
}

fn wild_run(pattern: Pattern, is_repeated: Bool) -> List<Gene> {
  legs = Gene { pattern, form: :legs }
  if not is_repeated { return [legs] }
  [
    Gene { pattern, form: :bare, history: [:wild(1)] },
    legs,
    Gene { pattern, form: :bare, history: [:wild(2)] },
  ]
}

// Returns the brood that an id belongs to, and its place there. The wild ones count as brood 0.
pub fn egg_of(id: Size) -> (Int, Int) {
  if id < wild_count { return (0, id) }
  ((id - wild_count) / brood_size + 1, (id - wild_count) % brood_size)
}

// Whether its id, its name and all that it says of its past fit a garden of this many broods.
pub fn Caterpillar.has_hatched_by(self, broods: Int) -> Bool {
  (brood, _) = egg_of(@id)
  brood <= broods
    and @name == name_for(@id)
    and (@birth?.brood else 0) == brood
    and is_traced(@worn, broods)
    and is_traced(@carried, broods)
}

pub fn Caterpillar.generation(self) -> Text {
  if @birth is some(birth) { "brood {birth.brood}" } else { "wild" }
}

expect Set.of(List.filled_by(200, id => name_for(id))).size == 200
