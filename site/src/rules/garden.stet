// Everything that a player has, and the moves that change it.
import json { Json }
import ./advice { advice_for }
import ./aim { Aim }
import ./anatomy { can_walk }
import ./breeding { Lineup }
import ./breeds { Breed }
import ./caterpillar {
  Caterpillar, brood_size, egg_of, name_for, names_differ, wild_caterpillar, wild_count,
}
import ./dice { Roll }
import ./feeding { Room, appetite, smudge, smudged_copy }
import ./gene { Gene, Pattern, Strand }
import ./nickname { Naming, Nickname, is_fit_to_show }
import ./prospects { lineup_chance, no_knot_does_better, ranking, two_best }
import ./repeats { smudging_keeps_traces }
import ./trade { Crossing }

pub table Seat | label: Str {
  mother       | "Mother"
  father       | "Father"
}

// `smudged` has the position of the gene that each meal changed.
pub type Youngster {
  pub readonly caterpillar: Caterpillar,
  pub readonly smudged: List<Int> = [],
  pub readonly is_raised: Bool = false,
}
  claim @smudged.size <= appetite
  claim every at in @smudged {
    0 <= at < @caterpillar.worn.size and @caterpillar.worn[at].form is :bud | :part
  }
  claim if @is_raised { can_walk(@caterpillar.worn) }

pub Youngster is Json

pub fn Youngster.is_hungry(self) -> Bool { not @is_raised and @smudged.size < appetite }

pub fn Youngster.room(self) -> Room { appetite - @smudged.size }

// The first of its breed to be raised. The field guide keeps it even after it has been let go.
pub type Find { pub readonly breed: Breed, pub readonly caterpillar: Caterpillar }
  claim @breed.fits(@caterpillar.worn) and can_walk(@caterpillar.worn)

pub Find is Json

// Every move is proved to keep these claims, and a save that breaks one is refused as it's read.
pub type Garden {
  pub readonly adults: List<Caterpillar>,
  mother: Lineup,
  father: Lineup,
  pub readonly young: List<Youngster> = [],
  pub readonly broods: Int = 0,
  pub readonly finds: List<Find> = [],
  pub readonly aim: Aim? = none,
  // These go by id, and outlast the adults, since their young and the field guide still name them.
  nicknames: Map<Size, Nickname> = Map(),
}
  // Nobody joins the adults without all the legs that it needs.
  claim every adult in @adults { can_walk(adult.worn) }
  // The wild ones never leave or change, and no two adults share an id.
  claim every id in 0..wild_count { @adults.has(wild_caterpillar(id)) }
  // allow(slow-guard): a browser has room for only a few thousand adults
  claim every i, adult in @adults {
    every j in 0..i { @adults[j].id != adult.id }
  }
  // The pair is two different adults.
  claim @adults.has(@mother.parent) and @adults.has(@father.parent)
  claim @mother.parent.id != @father.parent.id
  // The nursery has the whole of the latest brood.
  claim @young.size == if @broods == 0 { 0 } else { brood_size }
  claim every egg, it in @young { egg_of(it.caterpillar.id) == (@broods, egg) }
  // A youngster is on the branch only once it's been raised, and then it's the same there.
  // allow(slow-guard): there are four young at most
  claim every it in @young {
    every adult in @adults {
      if adult.id == it.caterpillar.id { it.is_raised and adult == it.caterpillar }
    }
  }
  // Nobody and no repeat comes from a brood that's yet to hatch, so a new brood's ids are new.
  claim every adult in @adults { adult.has_hatched_by(@broods) }
  claim every it in @young { it.caterpillar.has_hatched_by(@broods) }
  claim every find in @finds { find.caterpillar.has_hatched_by(@broods) }
  // The field guide has each breed once at most.
  // allow(slow-guard): it stops at the first repeat, and there are only twelve breeds
  claim every i, find in @finds {
    every j in 0..i { @finds[j].breed != find.breed }
  }
  // Only one that's been raised has a nickname, so every brood hatches without any.
  claim every id, _ in @nicknames { 1 <= egg_of(id).0 <= @broods }
  claim every it in @young { it.is_raised or not @nicknames.has(it.caterpillar.id) }

// A garden in which nobody has been renamed is saved with no mention of nicknames.
pub Garden is Json { omits_defaults = true }

// The first pair's strands have already slipped, so that the first brood shows what a slip does.
pub fn Garden.new() -> Garden {
  var (mother, father) = (Lineup(wild_caterpillar(0), 0), Lineup(wild_caterpillar(1), 0))
  mother.cross_at(Crossing { top: 2, bottom: 1 })
  father.cross_at(Crossing { top: 6, bottom: 5 })
  wild = List.filled_by(wild_count, id => wild_caterpillar(id))
  Garden { adults: wild, mother, father }
}

pub fn Garden.lineup(self, seat: Seat) -> read Lineup {
  if seat == :mother { @mother } else { @father }
}

pub fn Garden.adult(self, id: Size) -> Caterpillar? { @adults.first_where(it => it.id == id) }

// Lists those in the nursery, and then those on the branch.
pub fn Garden.everyone(self) -> List<Caterpillar> {
  // Each of them is listed, and its id leads to no other.
  claim every it in @young { result.has(it.caterpillar) }
  claim every adult in @adults { result.has(adult) }
  claim result.all_distinct(it => it.id)

  @young.map(it => it.caterpillar).filter(it => not @adults.has(it)) + @adults
}

pub fn Garden.seat_of(self, id: Size) -> Seat? {
  Seat.all.first_where(seat => @lineup(seat).parent.id == id)
}

// One that's in the other seat swaps with its partner, so that nobody is paired with itself.
pub fn Garden.choose(edit self, seat: Seat, id: Size, roll: Size) {
  claim identical(self, Garden { ..old self, mother: @mother, father: @father })
  claim if @adults.any(it => it.id == id) {
    @lineup(seat).parent.id == id
  } else {
    identical(self, old self)
  }

  // The partner's strands stay as the player left them.
  claim if seat == :mother {
    @father == if old @father.parent.id == id { old @mother } else { old @father }
  } else {
    @mother == if old @mother.parent.id == id { old @father } else { old @mother }
  }

  if @seat_of(id) is some(taken) {
    if taken != seat { (@mother, @father) = (@father, @mother) }
    return
  }

  parent = @adult(id) else return
  if seat == :mother { @mother = Lineup(parent, roll) } else { @father = Lineup(parent, roll) }
}

pub fn Garden.cross_at(edit self, seat: Seat, at: Crossing) {
  claim identical(self, Garden { ..old self, mother: @mother, father: @father })
  claim @mother.parent == old @mother.parent and @father.parent == old @father.parent
  claim if seat == :mother { @father == old @father } else { @mother == old @mother }
  claim if @lineup(seat).places().has(at) { @lineup(seat).crossing == at } else { self == old self }

  if seat == :mother { @mother.cross_at(at) } else { @father.cross_at(at) }
}

// Seats the two likeliest adults at their best knots, by the moves that a player makes by hand.
pub fn Garden.seat_best_pair(edit self) {
  claim identical(self, Garden { ..old self, mother: @mother, father: @father })

  // Nobody at any knot would do better than the mother, and nobody else better than the father.
  spec wanted = old @wanted()
  claim every other: Lineup {
    if @adults.has(other.parent) {
      rival = if other.parent == @mother.parent { @mother } else { @father }
      lineup_chance(other, wanted) <= lineup_chance(@mother, wanted)
        and lineup_chance(other, wanted) <= lineup_chance(rival, wanted)
    }
  }

  ranked = ranking(@adults, @wanted())
  [first, second, ..] = ranked else panic("the wild three never leave")
  proof two_best(@adults, ranked, wanted)
  @choose(:mother, first.adult.id, 0)
  @choose(:father, second.adult.id, 0)
  prove @mother.parent == first.adult and @father.parent == second.adult
  if first.knot is some(at) { @cross_at(:mother, at) }
  if second.knot is some(at) { @cross_at(:father, at) }
  prove @mother.crossing == first.knot and @father.crossing == second.knot
  proof no_knot_does_better(first, @mother, wanted)
  proof no_knot_does_better(second, @father, wanted)
}

pub fn Garden.aim_for(edit self, aim: Aim?) {
  claim identical(self, Garden { ..old self, aim })

  @aim = aim
}

// Lists the breeds that would meet the aim just now.
pub fn Garden.wanted(self) -> List<Breed> {
  claim every breed: Breed { result.has(breed) == @is_aiming_for(breed) }

  match @aim {
    none => []
    some(:breed(breed)) => [breed]
    some(:new_breed) => Breed.all.filter(it => @first_of(it) is none)
  }
}

fn Garden.fits_aim(self, strand: [Gene]) -> Bool {
  claim result == any breed: Breed { @is_aiming_for(breed) and breed.fits(strand) }

  @wanted().any(it => it.fits(strand))
}

spec fn Garden.is_aiming_for(self, breed: Breed) -> Bool {
  @aim == some(:breed(breed))
    or (@aim == some(:new_breed) and not @finds.any(it => it.breed == breed))
}

// Lists the young that the player has to be asked about before a new brood takes their place.
pub fn Garden.at_stake(self) -> List<Caterpillar> {
  // They're just those that could still be raised, and have eaten, are of a missing breed or fit
  // the aim.
  claim result.all_distinct(it => it.id)
  claim every one in result { @young.any(it => it.caterpillar == one) }
  claim every it in @young {
    worn = it.caterpillar.worn
    is_new = any breed: Breed { @would_gain(breed, worn) }
    is_aim = any breed: Breed { @is_aiming_for(breed) and breed.fits(worn) }
    result.has(it.caterpillar)
      == (not it.is_raised and can_walk(worn) and (it.smudged.size > 0 or is_new or is_aim))
  }

  @young
    .filter(it => not it.is_raised and can_walk(it.caterpillar.worn))
    .filter(it => {
      worn = it.caterpillar.worn
      not it.smudged.is_empty() or not @new_breeds(worn).is_empty() or @fits_aim(worn)
    })
    .map(it => it.caterpillar)
}

// Lists the breeds that the field guide lacks, and that would go with those young.
pub fn Garden.breeds_at_stake(self) -> List<Breed> {
  claim every breed: Breed {
    result.has(breed) == @at_stake().any(it => @would_gain(breed, it.worn))
  }

  leaving = @at_stake()
  Breed.all.filter(breed => leaving.any(it => @new_breeds(it.worn).has(breed)))
}

// Lists the breeds that this strand fits and the field guide lacks.
fn Garden.new_breeds(self, strand: [Gene]) -> List<Breed> {
  claim result.all_distinct(it => it)
  claim every breed: Breed { result.has(breed) == @would_gain(breed, strand) }
  claim result.is_empty() == not any breed: Breed { @would_gain(breed, strand) }

  Breed.all.filter(breed => breed.fits(strand) and @first_of(breed) is none)
}

spec fn Garden.would_gain(self, breed: Breed, strand: [Gene]) -> Bool {
  breed.fits(strand) and not @finds.any(it => it.breed == breed)
}

// This checks `at_stake` by what raising a youngster would really do. It leaves out nobody that
// would add to the field guide, and nobody that has eaten and would join the branch.
pub proof fn nothing_is_lost_unasked(garden: Garden, egg: Size) {
  require egg < garden.young.size

  spec youngster = garden.young[egg]
  spec raised = raised_copy(garden, youngster.caterpillar.id)
  claim if raised.finds != garden.finds { garden.at_stake().has(youngster.caterpillar) }
  claim if raised.adults != garden.adults and youngster.smudged.size > 0 {
    garden.at_stake().has(youngster.caterpillar)
  }
}

// Nor does it leave out one that the page advises raising.
pub proof fn advised_to_raise_is_at_stake(garden: Garden, youngster: Youngster) {
  require garden.young.has(youngster) and not youngster.is_raised
  claim if advice_for(youngster.caterpillar.worn, youngster.room(), garden.wanted())
      is some(:raise) {
    garden.at_stake().has(youngster.caterpillar)
  }
}

fn raised_copy(take garden: Garden, id: Size) -> Garden {
  _ = garden.raise(id)
  garden
}

// The new brood takes the place of the last one.
pub fn Garden.hatch(edit self) {
  claim identical(self, Garden { ..old self, broods: old @broods + 1, young: @young })

  // It's the brood of the pair as they were shown, and none of it has eaten or been raised.
  claim every egg, it in @young {
    it.caterpillar == breeding.hatch(@mother, @father, @broods)[egg]
      and it.smudged.is_empty()
      and not it.is_raised
  }

  @broods += 1
  @young = breeding.hatch(@mother, @father, @broods).map(it => Youngster { caterpillar: it })
}

pub fn Garden.feed(edit self, id: Size, leaf: Pattern, roll: Roll) {
  claim identical(self, Garden { ..old self, young: @young })

  // Only the one that's named eats, and only while it has room and hasn't been raised.
  claim every egg, was in old @young {
    if was.caterpillar.id == id and not was.is_raised and was.smudged.size < 3 {
      is_after_meal(@young[egg], was, leaf, roll)
    } else {
      @young[egg] == was
    }
  }

  index = @young.find_where(it => it.caterpillar.id == id and it.is_hungry()) else return
  edit youngster = @young[index]
  spec before = youngster.caterpillar.worn
  if smudge(edit youngster.caterpillar.worn, leaf, roll) is some(at) { youngster.smudged.push(at) }
  proof smudging_keeps_traces(before, youngster.caterpillar.worn, @broods)
}

// The meal changes the worn strand as `smudge` says, and nothing else about the caterpillar.
spec fn is_after_meal(now: Youngster, was: Youngster, leaf: Pattern, roll: Roll) -> Bool {
  (worn, changed) = smudged_copy(was.caterpillar.worn, leaf, roll)
  now.caterpillar == Caterpillar { ..was.caterpillar, worn }
    and now.smudged == (if changed is some(at) { was.smudged + [at] } else { was.smudged })
    and not now.is_raised
}

// Returns the breeds that it's the first of.
pub fn Garden.raise(edit self, id: Size) -> List<Breed> {
  spec waiting = (old @young).first_where(it => it.caterpillar.id == id and not it.is_raised)
  claim identical(self, Garden { ..old self, adults: @adults, young: @young, finds: @finds })

  // It joins the adults just as it is, if and only if it's waiting in the nursery and can walk.
  claim if waiting is some(one) and can_walk(one.caterpillar.worn) {
    @adults == [one.caterpillar] + old @adults
  } else {
    identical(self, old self)
  }

  claim every egg, was in old @young { was.caterpillar.id == id or @young[egg] == was }

  // The field guide keeps what it had, and gains this one for each breed that it's the first of.
  claim @finds.size == (old @finds).size + result.size and @finds[..(old @finds).size] == old @finds
  claim every i, breed in result {
    find = @finds[(old @finds).size + i]
    find.breed == breed and find.caterpillar == @adults[0]
  }

  claim every breed: Breed {
    result.has(breed)
      == (@adults != old @adults
        and breed.fits(@adults[0].worn)
        and not (old @finds).any(it => it.breed == breed))
  }

  index = @young.find_where(it => it.caterpillar.id == id and not it.is_raised) else return []
  grown = @young[index].caterpillar
  if not can_walk(grown.worn) { return [] }
  @adults.insert(0, grown)
  @young[index].is_raised = true

  firsts = @new_breeds(grown.worn)
  prove every breed in firsts {
    every find in @finds { find.breed != breed }
  }

  @finds += firsts.map(breed => Find { breed, caterpillar: grown })
  firsts
}

pub fn Garden.first_of(self, breed: Breed) -> Caterpillar? {
  @finds.first_where(it => it.breed == breed)?.caterpillar
}

// The wild ones always stay, so that a line that has lost its repeats can get them back.
pub fn Garden.can_release(self, id: Size) -> Bool { id >= wild_count and @seat_of(id) is none }

pub fn Garden.release(edit self, id: Size) {
  claim identical(self, Garden { ..old self, adults: @adults })

  // It goes unless it's wild or one of the pair, and nobody else does.
  claim if id < wild_count or id == @mother.parent.id or id == @father.parent.id {
    @adults == old @adults
  } else {
    @adults == (old @adults).filter(it => it.id != id)
  }

  if @can_release(id) { @adults.retain(it => it.id != id) }
}

// What the player knows a caterpillar as.
pub fn Garden.name_of(self, caterpillar: Caterpillar) -> Text {
  if @nicknames.get(caterpillar.id) is some(name) and is_fit_to_show(name) { return name }
  caterpillar.name
}

// The same, for a parent that a birth or a repeat recalls by the name that it hatched with.
pub fn Garden.name_of_parent(self, hatched_as: Str) -> Text {
  for id, nickname in @nicknames {
    if name_for(id) == hatched_as and is_fit_to_show(nickname) { return nickname }
  }

  hatched_as
}

// Whatever has been typed or saved, no name that's shown can spoil the page.
pub proof fn every_name_is_fit_to_show(garden: Garden, one: Caterpillar, parent: Str) {
  claim garden.name_of(one) == one.name or is_fit_to_show(garden.name_of(one))
  claim garden.name_of_parent(parent) == parent or is_fit_to_show(garden.name_of_parent(parent))
}

// A birth or a repeat calls a parent just what its own card does, whoever else shares the name.
pub proof fn parent_is_called_the_same(garden: Garden, parent: Caterpillar) {
  require parent.name == name_for(parent.id)
  claim garden.name_of_parent(parent.name) == garden.name_of(parent)

  prove every id: Size {
    if name_for(id) == name_for(parent.id) { id == parent.id }
  } by {
    names_differ(id, parent.id)
  }
}

pub fn Garden.can_rename(self, id: Size) -> Bool {
  id >= wild_count and @adults.any(it => it.id == id)
}

pub fn Garden.rename(edit self, id: Size, naming: Naming) {
  claim identical(self, Garden { ..old self, nicknames: @nicknames })

  // An adult that isn't wild takes the name, and nobody else's changes.
  claim every one: Caterpillar {
    if one.id == id and id >= 3 and @adults.any(it => it.id == id) {
      if naming is :nickname(name) { @name_of(one) == name } else { @name_of(one) == one.name }
    } else {
      @name_of(one) == (old self).name_of(one)
    }
  }

  if not @can_rename(id) { return }
  match naming {
    :nickname(name) => @nicknames[id] = name
    :hatched_with => _ = @nicknames.swap_remove(id)
  }
}
