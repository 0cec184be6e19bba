// Everything that a player has, and the rules that a save has to keep. The moves that change it are
// in this module's parts, in garden/.
import json { Json }
import ./advice { advice_for }
import ./aim { Aim }
import ./anatomy { can_walk }
import ./breeding { Lineup }
import ./breeds { Breed }
import ./caterpillar {
  Caterpillar, brood_size, egg_of, name_for, names_differ, wild_caterpillar, wild_count,
}
import ./dice { Roll }
import ./feeding { Room, appetite, smudge, smudged_copy }
import ./gene { Gene, Pattern, Strand }
import ./nickname { Naming, Nickname, is_showable }
import ./prospects { lineup_chance, no_knot_does_better, ranking, two_best }
import ./repeats { smudging_keeps_traces }
import ./trade { Crossing }

part garden/seating, garden/aiming, garden/hatching, garden/rearing, garden/naming, garden/proofs

// `smudged` has the position of the gene that each meal changed.
pub type Youngster {
  pub readonly caterpillar: Caterpillar,
  pub readonly smudged: List<Int> = [],
  pub readonly is_raised: Bool = false,
}
  claim @smudged.size <= appetite
  claim every at in @smudged {
    0 <= at < @caterpillar.worn.size and @caterpillar.worn[at].form is :bud | :part
  }
  claim if @is_raised { can_walk(@caterpillar.worn) }

pub Youngster is Json

// The first of its breed to be raised. The field guide keeps it even after it has been let go.
pub type Find { pub readonly breed: Breed, pub readonly caterpillar: Caterpillar }
  claim @breed.fits(@caterpillar.worn) and can_walk(@caterpillar.worn)

pub Find is Json

// Every move is proved to keep these claims, and a save that breaks one is refused as it's read.
pub type Garden {
  pub readonly adults: List<Caterpillar>,
  mother: Lineup,
  father: Lineup,
  pub readonly young: List<Youngster> = [],
  pub readonly broods: Int = 0,
  pub readonly finds: List<Find> = [],
  pub readonly aim: Aim? = none,
  // These go by id, and outlast the adults, since their young and the field guide still name them.
  nicknames: Map<Size, Nickname> = Map(),
}
  // Nobody joins the adults without all the legs that it needs.
  claim every adult in @adults { can_walk(adult.worn) }
  // The wild ones never leave or change, and no two adults share an id.
  claim every id in 0..wild_count { @adults.has(wild_caterpillar(id)) }
  // allow(slow-guard): a browser has room for only a few thousand adults
  claim every i, adult in @adults {
    every j in 0..i { @adults[j].id != adult.id }
  }
  // The pair is two different adults.
  claim @adults.has(@mother.parent) and @adults.has(@father.parent)
  claim @mother.parent.id != @father.parent.id
  // The nursery has the whole of the latest brood.
  claim @young.size == if @broods == 0 { 0 } else { brood_size }
  claim every egg, it in @young { egg_of(it.caterpillar.id) == (@broods, egg) }
  // A youngster is on the branch only once it's been raised, and then it's the same there.
  // allow(slow-guard): there are four young at most
  claim every it in @young {
    every adult in @adults {
      if adult.id == it.caterpillar.id { it.is_raised and adult == it.caterpillar }
    }
  }
  // Nobody and no repeat comes from a brood that's yet to hatch, so a new brood's ids are new.
  claim every adult in @adults { adult.has_hatched_by(@broods) }
  claim every it in @young { it.caterpillar.has_hatched_by(@broods) }
  claim every find in @finds { find.caterpillar.has_hatched_by(@broods) }
  // The field guide has each breed once at most.
  // allow(slow-guard): it stops at the first repeat, and there are only twelve breeds
  claim every i, find in @finds {
    every j in 0..i { @finds[j].breed != find.breed }
  }
  // Only one that's been raised has a nickname, so every brood hatches without any.
  claim every id, _ in @nicknames { 1 <= egg_of(id).0 <= @broods }
  claim every it in @young { it.is_raised or not @nicknames.has(it.caterpillar.id) }

// A garden in which nobody has been renamed is saved with no mention of nicknames.
pub Garden is Json { omits_defaults = true }

// The first pair's strands have already slipped, so that the first brood shows what a slip does.
pub fn Garden.new() -> Garden {
  var (mother, father) = (Lineup(wild_caterpillar(0), 0), Lineup(wild_caterpillar(1), 0))
  mother.cross_at(Crossing { top: 2, bottom: 1 })
  father.cross_at(Crossing { top: 6, bottom: 5 })
  wild = List.filled_by(wild_count, id => wild_caterpillar(id))
  Garden { adults: wild, mother, father }
}

pub fn Garden.adult(self, id: Size) -> Caterpillar? { @adults.first_where(it => it.id == id) }

// Lists those in the nursery, and then those on the branch.
pub fn Garden.everyone(self) -> List<Caterpillar> {
  // Each of them is listed, and its id leads to no other.
  claim every it in @young { result.has(it.caterpillar) }
  claim every adult in @adults { result.has(adult) }
  claim result.all_distinct(it => it.id)

  @young.map(it => it.caterpillar).filter(it => not @adults.has(it)) + @adults
}
