// Feeding a youngster, raising it to the branch and the field guide, and letting an adult go.
part of garden

pub fn Youngster.is_hungry(self) -> Bool { not @is_raised and @smudged.size < appetite }

pub fn Youngster.room(self) -> Room { appetite - @smudged.size }

pub fn Garden.feed(edit self, id: Size, leaf: Pattern, roll: Roll) {
  claim identical(self, Garden { ..old self, young: @young })

  // Only the one that's named eats, and only while it has room and hasn't been raised.
  claim every egg, was in old @young {
    if was.caterpillar.id == id and not was.is_raised and was.smudged.size < 3 {
      is_after_meal(@young[egg], was, leaf, roll)
    } else {
      @young[egg] == was
    }
  }

  index = @young.find_where(it => it.caterpillar.id == id and it.is_hungry()) else return
  edit youngster = @young[index]
  spec before = youngster.caterpillar.worn
  if smudge(edit youngster.caterpillar.worn, leaf, roll) is some(at) { youngster.smudged.push(at) }
  proof smudging_keeps_traces(before, youngster.caterpillar.worn, @broods)
}

// The meal changes the worn strand as `smudge` says, and nothing else about the caterpillar.
spec fn is_after_meal(now: Youngster, was: Youngster, leaf: Pattern, roll: Roll) -> Bool {
  (worn, changed) = smudged_copy(was.caterpillar.worn, leaf, roll)
  now.caterpillar == Caterpillar { ..was.caterpillar, worn }
    and now.smudged == (if changed is some(at) { was.smudged + [at] } else { was.smudged })
    and not now.is_raised
}

// Returns the breeds that it's the first of.
pub fn Garden.raise(edit self, id: Size) -> List<Breed> {
  spec waiting = (old @young).first_where(it => it.caterpillar.id == id and not it.is_raised)
  claim identical(self, Garden { ..old self, adults: @adults, young: @young, finds: @finds })

  // It joins the adults just as it is, if and only if it's waiting in the nursery and can walk.
  claim if waiting is some(one) and can_walk(one.caterpillar.worn) {
    @adults == [one.caterpillar] + old @adults
  } else {
    identical(self, old self)
  }

  claim every egg, was in old @young { was.caterpillar.id == id or @young[egg] == was }

  // The field guide keeps what it had, and gains this one for each breed that it's the first of.
  claim @finds.size == (old @finds).size + result.size and @finds[..(old @finds).size] == old @finds
  claim every i, breed in result {
    find = @finds[(old @finds).size + i]
    find.breed == breed and find.caterpillar == @adults[0]
  }

  claim every breed: Breed {
    result.has(breed)
      == (@adults != old @adults
        and breed.fits(@adults[0].worn)
        and not (old @finds).any(it => it.breed == breed))
  }

  index = @young.find_where(it => it.caterpillar.id == id and not it.is_raised) else return []
  grown = @young[index].caterpillar
  if not can_walk(grown.worn) { return [] }
  @adults.insert(0, grown)
  @young[index].is_raised = true

  firsts = @new_breeds(grown.worn)
  prove every breed in firsts {
    every find in @finds { find.breed != breed }
  }

  @finds += firsts.map(breed => Find { breed, caterpillar: grown })
  firsts
}

// A claim can't call a function that edits its argument, so this gives what `raise` would leave.
// `smudged_copy` does the same for `smudge`, in feeding.stet.
fn raised_copy(take garden: Garden, id: Size) -> Garden {
  _ = garden.raise(id)
  garden
}

pub fn Garden.first_of(self, breed: Breed) -> Caterpillar? {
  @finds.first_where(it => it.breed == breed)?.caterpillar
}

// Lists the breeds that this strand fits and the field guide lacks.
fn Garden.new_breeds(self, strand: [Gene]) -> List<Breed> {
  claim result.all_distinct(it => it)
  claim every breed: Breed { result.has(breed) == @would_gain(breed, strand) }
  claim result.is_empty() == not any breed: Breed { @would_gain(breed, strand) }

  Breed.all.filter(breed => breed.fits(strand) and @first_of(breed) is none)
}

spec fn Garden.would_gain(self, breed: Breed, strand: [Gene]) -> Bool {
  breed.fits(strand) and not @finds.any(it => it.breed == breed)
}

// The wild ones always stay, so that a line that has lost its repeats can get them back.
pub fn Garden.can_release(self, id: Size) -> Bool { id >= wild_count and @seat_of(id) is none }

pub fn Garden.release(edit self, id: Size) {
  claim identical(self, Garden { ..old self, adults: @adults })

  // It goes unless it's wild or one of the pair, and nobody else does.
  claim if id < wild_count or id == @mother.parent.id or id == @father.parent.id {
    @adults == old @adults
  } else {
    @adults == (old @adults).filter(it => it.id != id)
  }

  if @can_release(id) { @adults.retain(it => it.id != id) }
}
