// The aim, and the breeds that would meet it.
part of garden

pub fn Garden.aim_for(edit self, aim: Aim?) {
  claim identical(self, Garden { ..old self, aim })

  @aim = aim
}

// Lists the breeds that would meet the aim just now.
pub fn Garden.wanted(self) -> List<Breed> {
  claim every breed: Breed { result.has(breed) == @is_aiming_for(breed) }

  match @aim {
    none => []
    some(:breed(breed)) => [breed]
    some(:new_breed) => Breed.all.filter(it => @first_of(it) is none)
  }
}

fn Garden.fits_aim(self, strand: [Gene]) -> Bool {
  claim result == any breed: Breed { @is_aiming_for(breed) and breed.fits(strand) }

  @wanted().any(it => it.fits(strand))
}

spec fn Garden.is_aiming_for(self, breed: Breed) -> Bool {
  @aim == some(:breed(breed))
    or (@aim == some(:new_breed) and not @finds.any(it => it.breed == breed))
}
