// Lining up a parent's strands, and hatching the young of two parents.
import json { Json }
import ./anatomy { pitch }
import ./caterpillar { Birth, Caterpillar, brood_size, egg_of, name_for, wild_count }
import ./gene { Gene, Strand }
import ./repeats { is_traced, mark_repeats, marking_traces }
import ./trade { Crossing, can_cross, crossings, is_match, is_spliced, neighbors_match }

// A parent, and the place where its strands are about to cross. That's none only if they can't
// cross anywhere, and then they're passed on whole.
pub type Lineup { pub readonly parent: Caterpillar, pub readonly crossing: Crossing? }
  claim if @crossing is some(at) { can_cross(@parent.worn, @parent.carried, at) }
  claim if @crossing is none { crossings(@parent.worn, @parent.carried).is_empty() }

pub Lineup is Json

// Lets the strands fall together wherever `roll` picks.
pub fn Lineup.new(parent: Caterpillar, roll: Size) -> Lineup {
  claim result.parent == parent

  places = crossings(parent.worn, parent.carried)
  if places.is_empty() { return Lineup { parent, crossing: none } }
  Lineup { parent, crossing: places[roll % places.size] }
}

pub fn Lineup.places(self) -> List<Crossing> {
  claim every at: Crossing {
    result.has(at) == can_cross(@parent.worn, @parent.carried, at)
  }

  crossings(@parent.worn, @parent.carried)
}

pub fn Lineup.slip(self) -> Int { @crossing?.slip() else 0 }

// Does nothing if the strands can't cross there.
pub fn Lineup.cross_at(edit self, at: Crossing) {
  claim @parent == old @parent
  claim @crossing == if can_cross(@parent.worn, @parent.carried, at) { at } else { old @crossing }

  if can_cross(@parent.worn, @parent.carried, at) { @crossing = at }
}

// Returns where the strands would catch if the carried one were let go at `offset`, in the
// drawing's units. Among equals, the knot moves as little as it can.
pub fn Lineup.nearest(self, offset: Int) -> Crossing? {
  claim (result is none) == (@crossing is none)
  claim if result is some(caught) {
    @places().has(caught) and every at in @places() {
      (caught.slip() * pitch - offset).abs() <= (at.slip() * pitch - offset).abs()
    }
  }

  now = try @crossing
  @places().min_by(at => ((at.slip() * pitch - offset).abs(), distance(at, now)))
}

// Returns the next place that they catch, toward the tail if `direction` is 1, or the head if
// it's -1.
pub fn Lineup.next(self, direction: Int) -> Crossing? {
  // It goes the way that's asked, and passes over no match.
  claim if result is some(caught) {
    @places().has(caught) and (caught.slip() - @slip()) * direction > 0
  }

  claim every at in @places() {
    if (at.slip() - @slip()) * direction > 0 {
      result is some(caught) and (caught.slip() - @slip()).abs() <= (at.slip() - @slip()).abs()
    }
  }

  now = try @crossing
  @places().filter(at => (at.slip() - now.slip()) * direction > 0).min_by(at => distance(at, now))
}

pub type Obstacle = no_match | too_long

// Says why the strands can't slip any further in that direction, or returns none if they can.
pub fn Lineup.obstacle(self, direction: Int) -> Obstacle? {
  spec worn = @parent.worn
  spec carried = @parent.carried
  claim (result is none) == any at in @places() { (at.slip() - @slip()) * direction > 0 }
  claim if result is some(reason) {
    (reason == :too_long) == any at: Crossing {
      (at.slip() - @slip()) * direction > 0 and neighbors_match(worn, carried, at)
    }
  }

  if @next(direction) is not none { return none }
  for top in 0..@parent.worn.size {
    for bottom in 0..@parent.carried.size {
      here = Crossing { top, bottom }
      if (here.slip() - @slip()) * direction > 0 and is_match(@parent.worn, @parent.carried, here) {
        return :too_long
      }
    }
  }

  :no_match
}

fn distance(a: Crossing, b: Crossing) -> (Int, Int) {
  ((a.slip() - b.slip()).abs(), (Int(a.top) - b.top).abs())
}

// The two strands that the parent will pass on.
pub fn Lineup.outcome(self) -> (Strand, Strand) {
  claim is_permutation(result.0 + result.1, @parent.worn + @parent.carried)

  // They cross at the knot, and the first has the head of the worn strand.
  claim if @crossing is some(knot) {
    is_spliced(result.0, @parent.worn, knot.top, @parent.carried, knot.bottom)
      and is_spliced(result.1, @parent.carried, knot.bottom, @parent.worn, knot.top)
  } else {
    result == (@parent.worn, @parent.carried)
  }

  claim if @crossing is some(knot) { result == trade.trade(@parent.worn, @parent.carried, knot) }

  at = @crossing else return (@parent.worn, @parent.carried)
  trade.trade(@parent.worn, @parent.carried, at)
}

fn Lineup.passed_on(self, brood: Int) -> (Strand, Strand) {
  proved require brood >= 1 and @parent.has_hatched_by(brood - 1)
  claim is_traced(result.0, brood) and is_traced(result.1, brood)

  (first, second) = @outcome()
  spec (worn, carried) = (@parent.worn, @parent.carried)
  spec knot = @crossing else Crossing { top: worn.size, bottom: carried.size }
  proof marking_traces(first, worn, knot.top, carried, knot.bottom, brood, @parent.name)
  proof marking_traces(second, carried, knot.bottom, worn, knot.top, brood, @parent.name)
  (
    mark_repeats(first, :slip(brood, @parent.name)),
    mark_repeats(second, :slip(brood, @parent.name)),
  )
}

// Each of the four new strands is worn by one child and carried by another, and every child has a
// strand from each parent. Broods are numbered from 1.
pub fn hatch(mother: Lineup, father: Lineup, brood: Int) -> List<Caterpillar> {
  proved require brood >= 1
  proved require mother.parent.has_hatched_by(brood - 1) and father.parent.has_hatched_by(brood - 1)
  claim every egg, it in result { egg_of(it.id) == (brood, egg) and it.has_hatched_by(brood) }

  // Nothing is gained or lost between the trade and the egg.
  claim result.size == brood_size
  claim looks_like(result[0].worn, mother.outcome().0) and result[3].carried == result[0].worn
  claim looks_like(result[1].worn, mother.outcome().1) and result[2].carried == result[1].worn
  claim looks_like(result[2].worn, father.outcome().0) and result[0].carried == result[2].worn
  claim looks_like(result[3].worn, father.outcome().1) and result[1].carried == result[3].worn

  // Each new repeat is marked with this brood, and with the parent whose strands made it.
  claim every egg, it in result {
    lineup = if egg < 2 { mother } else { father }
    made = if egg % 2 == 0 { lineup.outcome().0 } else { lineup.outcome().1 }
    it.worn == mark_repeats(made, :slip(brood, lineup.parent.name))
  }

  // Each child names the parents that its two strands came from.
  claim every egg, it in result {
    (first, second) = if egg < 2 { (mother, father) } else { (father, mother) }
    it.birth == Birth { brood, worn_from: first.parent.name, carried_from: second.parent.name }
  }

  (hers, his) = (mother.passed_on(brood), father.passed_on(brood))
  like_her = Birth { brood, worn_from: mother.parent.name, carried_from: father.parent.name }
  like_him = Birth { brood, worn_from: father.parent.name, carried_from: mother.parent.name }
  [
    child(0, like_her, hers.0, his.0),
    child(1, like_her, hers.1, his.1),
    child(2, like_him, his.0, hers.1),
    child(3, like_him, his.1, hers.0),
  ]
}

// Whether two strands are the same, apart from the notes on where their repeats began.
spec fn looks_like(a: [Gene], b: [Gene]) -> Bool {
  a.size == b.size
    and every i in 0..a.size { a[i].pattern == b[i].pattern and a[i].form == b[i].form }
}

fn child(egg: Int, birth: Birth, worn: Strand, carried: Strand) -> Caterpillar {
  id = wild_count + (birth.brood - 1) * brood_size + egg
  Caterpillar { id, name: name_for(id), birth, worn, carried }
}
