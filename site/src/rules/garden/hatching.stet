// Hatching a brood, and what's at stake when it takes the last one's place.
part of garden

// The new brood takes the place of the last one.
pub fn Garden.hatch(edit self) {
  claim identical(self, Garden { ..old self, broods: old @broods + 1, young: @young })

  // It's the brood of the pair as they were shown, and none of it has eaten or been raised.
  claim every egg, it in @young {
    it.caterpillar == breeding.hatch(@mother, @father, @broods)[egg]
      and it.smudged.is_empty()
      and not it.is_raised
  }

  @broods += 1
  @young = breeding.hatch(@mother, @father, @broods).map(it => Youngster { caterpillar: it })
}

// Lists the young that the player has to be asked about before a new brood takes their place.
pub fn Garden.at_stake(self) -> List<Caterpillar> {
  // They're just those that could still be raised, and have eaten, are of a missing breed or fit
  // the aim.
  claim result.all_distinct(it => it.id)
  claim every one in result { @young.any(it => it.caterpillar == one) }
  claim every it in @young {
    worn = it.caterpillar.worn
    is_new = any breed: Breed { @would_gain(breed, worn) }
    is_aim = any breed: Breed { @is_aiming_for(breed) and breed.fits(worn) }
    result.has(it.caterpillar)
      == (not it.is_raised and can_walk(worn) and (it.smudged.size > 0 or is_new or is_aim))
  }

  @young
    .filter(it => not it.is_raised and can_walk(it.caterpillar.worn))
    .filter(it => {
      worn = it.caterpillar.worn
      not it.smudged.is_empty() or not @new_breeds(worn).is_empty() or @fits_aim(worn)
    })
    .map(it => it.caterpillar)
}

// Lists the breeds that the field guide lacks, and that would go with those young.
pub fn Garden.breeds_at_stake(self) -> List<Breed> {
  claim every breed: Breed {
    result.has(breed) == @at_stake().any(it => @would_gain(breed, it.worn))
  }

  leaving = @at_stake()
  Breed.all.filter(breed => leaving.any(it => @new_breeds(it.worn).has(breed)))
}
