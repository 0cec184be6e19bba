// Choosing the pair, and where their strands cross.
part of garden

pub table Seat | label: Str {
  mother       | "Mother"
  father       | "Father"
}

pub fn Garden.lineup(self, seat: Seat) -> read Lineup {
  if seat == :mother { @mother } else { @father }
}

pub fn Garden.seat_of(self, id: Size) -> Seat? {
  Seat.all.first_where(seat => @lineup(seat).parent.id == id)
}

// One that's in the other seat swaps with its partner, so that nobody is paired with itself.
pub fn Garden.choose(edit self, seat: Seat, id: Size, roll: Size) {
  claim identical(self, Garden { ..old self, mother: @mother, father: @father })
  claim if @adults.any(it => it.id == id) {
    @lineup(seat).parent.id == id
  } else {
    identical(self, old self)
  }

  // The partner's strands stay as the player left them.
  claim if seat == :mother {
    @father == if old @father.parent.id == id { old @mother } else { old @father }
  } else {
    @mother == if old @mother.parent.id == id { old @father } else { old @mother }
  }

  if @seat_of(id) is some(taken) {
    if taken != seat { (@mother, @father) = (@father, @mother) }
    return
  }

  parent = @adult(id) else return
  if seat == :mother { @mother = Lineup(parent, roll) } else { @father = Lineup(parent, roll) }
}

pub fn Garden.cross_at(edit self, seat: Seat, at: Crossing) {
  claim identical(self, Garden { ..old self, mother: @mother, father: @father })
  claim @mother.parent == old @mother.parent and @father.parent == old @father.parent
  claim if seat == :mother { @father == old @father } else { @mother == old @mother }
  claim if @lineup(seat).places().has(at) { @lineup(seat).crossing == at } else { self == old self }

  if seat == :mother { @mother.cross_at(at) } else { @father.cross_at(at) }
}

// Seats the two likeliest adults at their best knots, by the moves that a player makes by hand.
pub fn Garden.seat_best_pair(edit self) {
  claim identical(self, Garden { ..old self, mother: @mother, father: @father })

  // Nobody at any knot would do better than the mother, and nobody else better than the father.
  spec wanted = old @wanted()
  claim every other: Lineup {
    if @adults.has(other.parent) {
      rival = if other.parent == @mother.parent { @mother } else { @father }
      lineup_chance(other, wanted) <= lineup_chance(@mother, wanted)
        and lineup_chance(other, wanted) <= lineup_chance(rival, wanted)
    }
  }

  ranked = ranking(@adults, @wanted())
  [first, second, ..] = ranked else panic("the wild three never leave")
  proof two_best(@adults, ranked, wanted)
  @choose(:mother, first.adult.id, 0)
  @choose(:father, second.adult.id, 0)
  prove @mother.parent == first.adult and @father.parent == second.adult
  if first.knot is some(at) { @cross_at(:mother, at) }
  if second.knot is some(at) { @cross_at(:father, at) }
  prove @mother.crossing == first.knot and @father.crossing == second.knot
  proof no_knot_does_better(first, @mother, wanted)
  proof no_knot_does_better(second, @father, wanted)
}
