// The breeds in the field guide, in the order that the page suggests them.
import ./anatomy { Census, tally }
import ./gene { Gene, Pattern }

// `specimen` is an example in notation.stet's letters, whose shadow is shown until one is raised.
pub table Breed | title: Str     | description: Str              | specimen: Str {
  spare_boots   | "Spare Boots"  | "a spare pair of legs"        | "z.LL. w.L. sL"
  unicorn       | "Unicorn"      | "a horn"                      | "z.PL. w.L. sL"
  night_light   | "Night Light"  | "a lamp"                      | "zL w.L. s.LP."
  paddler       | "Paddler"      | "a paddle"                    | "z.L. w.PL. sL"
  patchwork     | "Patchwork"    | "two kinds of new part"       | "z.PL. wL s.LP."
  pilgrim       | "Moon Pilgrim" | "a horn, a paddle and a lamp" | "z.PL. w.PL. s.LP."
  button        | "Button"       | "just 3 segments"             | "zL wL sL"
  centipede     | "Centipede"    | "9 pairs of legs"             | "z.LLL. w.LLL. s.LLL."
  long_train    | "Long Train"   | "16 segments"                 | "z.LLL. w.LLLL. s.LLL."
  stag          | "Stag"         | "3 horns"                     | "z.PPPL. wL sL"
  galley        | "Galley"       | "3 paddles"                   | "zL w.PPLP. sL"
  chandelier    | "Chandelier"   | "3 lamps"                     | "zL wL s.LPPP."
}

pub fn Breed.fits(self, strand: [Gene]) -> Bool {
  kinds = Pattern.all.count(it => tally(strand, it, :part) > 0)
  match self {
    :spare_boots => Pattern.all.any(it => tally(strand, it, :legs) >= 2)
    :unicorn => tally(strand, :zigzag, :part) >= 1
    :night_light => tally(strand, :spot, :part) >= 1
    :paddler => tally(strand, :wave, :part) >= 1
    :patchwork => kinds >= 2
    :pilgrim => kinds == 3
    :button => strand.size == 3
    :centipede => strand.count(it => it.form == :legs) >= 9
    :long_train => strand.size >= 16
    :stag => tally(strand, :zigzag, :part) >= 3
    :galley => tally(strand, :wave, :part) >= 3
    :chandelier => tally(strand, :spot, :part) >= 3
  }
}

// The same from counts alone, for the advice, which tries a great many ways to feed each strand.
pub fn Breed.fits_census(self, census: Census) -> Bool {
  (zigzag, wave, spot) = (census.zigzag, census.wave, census.spot)
  kinds = min(zigzag.parts, 1) + min(wave.parts, 1) + min(spot.parts, 1)
  match self {
    :spare_boots => zigzag.legs >= 2 or wave.legs >= 2 or spot.legs >= 2
    :unicorn => zigzag.parts >= 1
    :night_light => spot.parts >= 1
    :paddler => wave.parts >= 1
    :patchwork => kinds >= 2
    :pilgrim => kinds == 3
    :button => census.size == 3
    :centipede => zigzag.legs + wave.legs + spot.legs >= 9
    :long_train => census.size >= 16
    :stag => zigzag.parts >= 3
    :galley => wave.parts >= 3
    :chandelier => spot.parts >= 3
  }
}

pub table hint(breed: Breed) -> Str {
  :spare_boots                    => "Hatch a brood while the strands are slipped, and raise a long child."
  :unicorn                        => "Feed thistle to one with spare front legs. More spares make it safer."
  :night_light                    => "Slip at the spots for spare hind legs, and feed glowwort."
  :paddler                        => "Slip at the waves for spare middle legs, and feed cress."
  :patchwork                      => "Pair two with different parts. Then cross their child's strands between the two."
  :pilgrim                        => "Give a Patchwork's line the third part, and it can walk the whole night trail."
  :button                         => "Follow the short siblings, and collect the genes that have no repeats."
  :centipede or :long_train       => "Pair long with long. Longer repeats can slip further."
  :stag or :galley or :chandelier => "Build up spares first. Smudged copies match poorly, so breed back to a wild one if they won't slip."
}

pub proof fn census_tells_breed(breed: Breed, strand: [Gene]) {
  claim breed.fits_census(Census(strand)) == breed.fits(strand)

  legs_add_up(strand)
}

proof fn legs_add_up(strand: [Gene]) {
  claim strand.count(it => it.form == :legs)
    == tally(strand, :zigzag, :legs) + tally(strand, :wave, :legs) + tally(strand, :spot, :legs)
}
