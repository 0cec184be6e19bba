// What the player is trying to raise.
import ./breeds { Breed }

// `new_breed` is any that the field guide lacks at the time.
pub type Aim = new_breed | breed(Breed)

pub fn Aim.title(self) -> Str {
  if self is :breed(breed) { breed.title } else { "Any new breed" }
}
