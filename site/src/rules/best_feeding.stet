// What the best feeding achieves, worked out gene by gene. Only claims use this, and the advice,
// which goes by a census, is proved to agree with it.
import ./anatomy { Census, Growths, has_gene, tally }
import ./breeds { Breed, census_tells_breed }
import ./chance { ways }
import ./dice { Roll }
import ./feeding { smudged_copy }
import ./gene { Gene, Pattern, Strand, max_genes }

pub spec fn has_all_legs(strand: [Gene]) -> Bool {
  has_gene(strand, :zigzag, :legs)
    and has_gene(strand, :wave, :legs)
    and has_gene(strand, :spot, :legs)
}

pub spec fn can_raise_as(strand: [Gene], wanted: [Breed]) -> Bool {
  strand.size <= max_genes and has_all_legs(strand) and any breed in wanted { breed.fits(strand) }
}

spec fn may_pick(leaf: Pattern, gene: Gene) -> Bool {
  gene.pattern == leaf and gene.form is :legs | :bud
}

spec fn smudged_at(strand: [Gene], at: Int) -> [Gene] {
  require 0 <= at < strand.size
  claim result.size == strand.size

  strand.with_item_at(at, Gene {
    ..strand[at],
    form: if strand[at].form == :legs { :bud } else { :part },
  })
}

// Of all the ways for this many meals to go, those that end fit to raise. It stops if it's fit, and
// otherwise eats the best leaf.
pub spec fn winning_ways(strand: [Gene], meals: Int, wanted: [Breed]) -> Int {
  opaque

  decreases (max(meals, 0), 1, 0)

  if can_raise_as(strand, wanted) { return ways.power(meals) }
  if meals <= 0 { return 0 }
  max(
    winning_ways_after(:zigzag, strand, meals, wanted),
    max(
      winning_ways_after(:wave, strand, meals, wanted),
      winning_ways_after(:spot, strand, meals, wanted),
    ),
  )
}

// Each gene that the leaf may pick gets an equal share of that meal's ways.
pub spec fn winning_ways_after(leaf: Pattern, strand: [Gene], meals: Int, wanted: [Breed]) -> Int {
  opaque

  decreases (max(meals, 0), 0, 0)

  choices = strand.count(it => may_pick(leaf, it))
  if choices == 0 or meals <= 0 { return 0 }
  ways_by_gene(leaf, strand, strand.size, meals - 1, wanted) * (ways / choices)
}

// Adds up what follows from picking each of the first `count` genes.
spec fn ways_by_gene(
  leaf: Pattern,
  strand: [Gene],
  count: Int,
  meals: Int,
  wanted: [Breed],
) -> Int {
  decreases (max(meals, 0), 2, max(count, 0))

  if count <= 0 or count > strand.size { return 0 }
  at = count - 1
  ways_by_gene(leaf, strand, at, meals, wanted)
    + if may_pick(leaf, strand[at]) {
      winning_ways(smudged_at(strand, at), meals, wanted)
    } else {
      0
    }
}

// The shares come out even, so nothing is rounded. One that's short of legs has no ways to share.
pub proof fn shares_are_exact(strand: Strand, leaf: Pattern) {
  spec choices = strand.count(it => may_pick(leaf, it))

  require has_all_legs(strand)

  claim 1 <= choices <= 16 and ways % choices == 0

  others_take_room(strand, leaf)
}

proof fn others_take_room(strand: [Gene], leaf: Pattern) {
  claim strand.count(it => may_pick(leaf, it))
      - tally(strand, leaf, :legs)
      + tally(strand, :zigzag, :legs)
      + tally(strand, :wave, :legs)
      + tally(strand, :spot, :legs)
    <= strand.size
}

// A real meal is one of those that are counted here.
pub proof fn meals_are_real(strand: Strand, leaf: Pattern, roll: Roll) {
  spec meal = smudged_copy(strand, leaf, roll)
  claim if meal.1 is some(at) {
    0 <= at < strand.size and may_pick(leaf, strand[at]) and meal.0 == smudged_at(strand, at)
  } else {
    every gene in strand { not may_pick(leaf, gene) }
  }
}

// No leaf gives legs back.
pub proof fn lost_legs_never_win(strand: [Gene], meals: Int, wanted: [Breed]) {
  require not has_all_legs(strand) and meals >= 0
  claim winning_ways(strand, meals, wanted) == 0

  if meals > 0 {
    prove every at in 0..strand.size {
      winning_ways(smudged_at(strand, at), meals - 1, wanted) == 0
    } by {
      lost_legs_never_win(smudged_at(strand, at), meals - 1, wanted)
    }

    prove every leaf: Pattern { winning_ways_after(leaf, strand, meals, wanted) == 0 } by {
      like_genes_add_up(leaf, strand, strand.size, meals - 1, wanted, 0, 0)
    }
  }
}

// If it's all the same which pair of legs is picked, and which bud, only their numbers matter.
proof fn like_genes_add_up(
  leaf: Pattern,
  strand: [Gene],
  count: Int,
  meals: Int,
  wanted: [Breed],
  by_legs: Int,
  by_bud: Int,
) {
  require 0 <= count <= strand.size
  require every at, gene in strand {
    if may_pick(leaf, gene) {
      winning_ways(smudged_at(strand, at), meals, wanted)
        == if gene.form == :legs { by_legs } else { by_bud }
    }
  }

  claim ways_by_gene(leaf, strand, count, meals, wanted)
    == tally(strand[..count], leaf, :legs) * by_legs + tally(strand[..count], leaf, :bud) * by_bud

  if count > 0 {
    like_genes_add_up(leaf, strand, count - 1, meals, wanted, by_legs, by_bud)
  }
}

// Every strand that has this census has this many winning ways.
pub spec fn all_win(census: Census, meals: Int, wanted: [Breed], lucky: Int) -> Bool {
  every strand: Strand {
    if Census(strand) == census { winning_ways(strand, meals, wanted) == lucky }
  }
}

pub proof fn meal_by_census(
  leaf: Pattern,
  strand: Strand,
  meals: Int,
  wanted: [Breed],
  budded: Census,
  by_legs: Int,
  finished: Census,
  by_bud: Int,
) {
  spec census = Census(strand)
  spec was = census.of(leaf)

  require meals >= 1 and was.legs > 0
  require is_changed(budded, census, leaf, -1, 1, 0) and all_win(budded, meals - 1, wanted, by_legs)
  require if was.buds > 0 {
    is_changed(finished, census, leaf, 0, -1, 1) and all_win(finished, meals - 1, wanted, by_bud)
  }

  claim winning_ways_after(leaf, strand, meals, wanted)
    == (was.legs * by_legs + was.buds * by_bud) * (ways / (was.legs + was.buds))

  prove every at, gene in strand {
    if may_pick(leaf, gene) {
      winning_ways(smudged_at(strand, at), meals - 1, wanted)
        == if gene.form == :legs { by_legs } else { by_bud }
    }
  } by {
    census_after_smudge(strand, at, leaf, if gene.form == :legs { budded } else { finished })
  }

  like_genes_add_up(leaf, strand, strand.size, meals - 1, wanted, by_legs, by_bud)
  choices_are_legs_and_buds(strand, leaf)
}

proof fn choices_are_legs_and_buds(strand: [Gene], leaf: Pattern) {
  claim strand.count(it => may_pick(leaf, it))
    == tally(strand, leaf, :legs) + tally(strand, leaf, :bud)
}

pub spec fn is_changed(
  now: Census,
  was: Census,
  leaf: Pattern,
  legs: Int,
  buds: Int,
  parts: Int,
) -> Bool {
  now.size == was.size and every pattern: Pattern {
    (after, before) = (now.of(pattern), was.of(pattern))
    if pattern == leaf {
      after.legs == before.legs + legs
        and after.buds == before.buds + buds
        and after.parts == before.parts + parts
    } else {
      after == before
    }
  }
}

proof fn census_after_smudge(strand: Strand, at: Int, leaf: Pattern, after: Census) {
  require 0 <= at < strand.size and may_pick(leaf, strand[at])
  require if strand[at].form == :legs {
    is_changed(after, Census(strand), leaf, -1, 1, 0)
  } else {
    is_changed(after, Census(strand), leaf, 0, -1, 1)
  }

  claim Census(smudged_at(strand, at)) == after
}
