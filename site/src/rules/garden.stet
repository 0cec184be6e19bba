// Everything that a player has, and the moves that change it.
import json { Json }
import ./anatomy { can_walk }
import ./breeding { Lineup }
import ./breeds { Breed }
import ./caterpillar { Caterpillar, wild_caterpillar, wild_count }
import ./dice { Roll }
import ./feeding { smudge }
import ./gene { Pattern }
import ./trade { Crossing }

// How many leaves a youngster can eat.
pub const appetite = 3

pub table Seat | label: Str {
  mother       | "Mother"
  father       | "Father"
}

// `smudged` has the position of the gene that each meal changed.
pub data Youngster { caterpillar: Caterpillar, smudged: List<Int> = [], is_raised: Bool = false }

pub fn Youngster.is_hungry(self) -> Bool { not @is_raised and @smudged.size < appetite }

// The first of its breed to be raised. The field guide keeps it even after it has been let go.
pub data Find { breed: Breed, caterpillar: Caterpillar }

pub type Garden {
  pub readonly adults: List<Caterpillar>,
  mother: Lineup,
  father: Lineup,
  pub readonly young: List<Youngster> = [],
  pub readonly broods: Int = 0,
  pub readonly finds: List<Find> = [],
}
  // Nobody joins the adults without all the legs that it needs.
  claim every adult in @adults { can_walk(adult.worn) }

pub Garden is Json

// The first pair's strands have already slipped, so that the first brood shows what a slip does.
pub fn Garden.new() -> Garden {
  var (mother, father) = (Lineup(wild_caterpillar(0), 0), Lineup(wild_caterpillar(1), 0))
  mother.cross_at(Crossing { top: 2, bottom: 1 })
  father.cross_at(Crossing { top: 6, bottom: 5 })
  wild = List.filled_by(wild_count, id => wild_caterpillar(id))
  Garden { adults: wild, mother, father }
}

pub fn Garden.lineup(self, seat: Seat) -> read Lineup {
  if seat == :mother { @mother } else { @father }
}

pub fn Garden.adult(self, id: Size) -> Caterpillar? { @adults.first_where(it => it.id == id) }

pub fn Garden.seat_of(self, id: Size) -> Seat? {
  Seat.all.first_where(seat => @lineup(seat).parent.id == id)
}

// One that's in the other seat swaps with its partner, so that nobody is paired with itself.
pub fn Garden.choose(edit self, seat: Seat, id: Size, roll: Size) {
  if @seat_of(id) is some(taken) {
    if taken != seat { (@mother, @father) = (@father, @mother) }
    return
  }

  parent = @adult(id) else return
  if seat == :mother { @mother = Lineup(parent, roll) } else { @father = Lineup(parent, roll) }
}

pub fn Garden.cross_at(edit self, seat: Seat, at: Crossing) {
  if seat == :mother { @mother.cross_at(at) } else { @father.cross_at(at) }
}

// The new brood takes the place of the last one.
pub fn Garden.hatch(edit self) {
  @broods += 1
  @young = breeding.hatch(@mother, @father, @broods).map(it => Youngster { caterpillar: it })
}

pub fn Garden.feed(edit self, id: Size, leaf: Pattern, roll: Roll) {
  index = @young.find_where(it => it.caterpillar.id == id and it.is_hungry()) else return
  edit youngster = @young[index]
  if smudge(edit youngster.caterpillar.worn, leaf, roll) is some(at) { youngster.smudged.push(at) }
}

// Returns the breeds that it's the first of.
pub fn Garden.raise(edit self, id: Size) -> List<Breed> {
  index = @young.find_where(it => it.caterpillar.id == id and not it.is_raised) else return []
  grown = @young[index].caterpillar
  if not can_walk(grown.worn) { return [] }
  @adults.insert(0, grown)
  @young[index].is_raised = true

  firsts = Breed.all.filter(breed => breed.fits(grown.worn) and @first_of(breed) is none)
  @finds += firsts.map(breed => Find { breed, caterpillar: grown })
  firsts
}

pub fn Garden.first_of(self, breed: Breed) -> Caterpillar? {
  @finds.first_where(it => it.breed == breed)?.caterpillar
}

// The wild ones always stay, so that a line that has lost its repeats can get them back.
pub fn Garden.can_release(self, id: Size) -> Bool { id >= wild_count and @seat_of(id) is none }

pub fn Garden.release(edit self, id: Size) {
  if @can_release(id) { @adults.retain(it => it.id != id) }
}
