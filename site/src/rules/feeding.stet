// Each kind of leaf smudges one gene of its pattern: legs become a bud, and a bud becomes a part.
// Chance picks the gene, which is why a breeder wants spare copies.
import ./anatomy { can_walk, has_gene, tally }
import ./dice { Roll, sides, sides_divide_evenly }
import ./gene { Gene, Pattern, Strand }

// How many leaves a youngster can eat.
pub const appetite = 3

// How many more leaves a youngster can eat.
pub type Room = Int where 0 <= it <= appetite

pub table leaf_name(pattern: Pattern) -> Str {
  :zigzag => "Thistle"
  :wave   => "Cress"
  :spot   => "Glowwort"
}

fn is_target(gene: Gene, leaf: Pattern) -> Bool {
  gene.pattern == leaf and gene.form is :legs | :bud
}

// The rule for smudging, in words of its own, so that it shares no mistake with the code.
spec fn is_smudge_of(after: Gene, before: Gene) -> Bool {
  after == Gene { ..before, form: after.form }
    and (before.form, after.form) is (:legs, :bud) | (:bud, :part)
}

// Returns the positions of the genes that a leaf might smudge, each as likely as the next.
pub fn targets(strand: [Gene], leaf: Pattern) -> List<Int> {
  claim every at in result { 0 <= at < strand.size and is_target(strand[at], leaf) }

  // None is left out, and none is listed twice.
  claim every at, gene in strand {
    if is_target(gene, leaf) { result.has(at) }
  }

  claim every later in 0..result.size {
    every earlier in 0..later { result[earlier] < result[later] }
  }

  var found = List<Int>()
  for at, gene in strand {
    if is_target(gene, leaf) { found.push(at) }
  }

  found
}

// `risky` gives the odds that the leaf takes the last pair of legs of its pattern.
pub type Outlook = no_effect | safe | risky(one_in: Int)

pub fn outlook(strand: [Gene], leaf: Pattern) -> Outlook {
  count = targets(strand, leaf).size
  if count == 0 { return :no_effect }
  if tally(strand, leaf, :legs) == 1 { :risky(count) } else { :safe }
}

// The odds hold whichever roll this is, so long as it's settled before the dice are thrown.
spec fn unlucky_roll(strand: [Gene], leaf: Pattern) -> Int {
  targets(strand, leaf).find_where(at => strand[at].form == :legs) else -1
}

// Smudges the gene that `roll` picks, and returns its position, or none if there's none to smudge.
pub fn smudge(edit strand: Strand, leaf: Pattern, roll: Roll) -> Int? {
  // Only that one gene changes.
  claim strand.size == (old strand).size
  claim every i in 0..strand.size { result == i or strand[i] == (old strand)[i] }

  // It's of the leaf's pattern, and it goes from legs to a bud, or from a bud to a part.
  claim if result is some(at) {
    0 <= at < strand.size
      and strand[at].pattern == leaf
      and is_smudge_of(strand[at], (old strand)[at])
  }

  // A leaf does nothing only if there's no such gene, and it says so beforehand.
  claim (result is none)
    == not (has_gene(old strand, leaf, :legs) or has_gene(old strand, leaf, :bud))
  claim (result is none) == (outlook(old strand, leaf) == :no_effect)

  // A leaf that's called safe never costs a needed pair of legs.
  claim if outlook(old strand, leaf) == :safe and can_walk(old strand) { can_walk(strand) }

  // A risky leaf takes the last pair on just one of each `one_in` rolls, with none left over.
  claim if outlook(old strand, leaf) is :risky(one_in) {
    0 <= unlucky_roll(old strand, leaf) < one_in
      and sides % one_in == 0
      and has_gene(old strand, leaf, :legs)
      and has_gene(strand, leaf, :legs) == (roll.number % one_in != unlucky_roll(old strand, leaf))
  }

  places = targets(strand, leaf)
  if places.is_empty() { return none }
  proof sides_divide_evenly(places.size)
  at = places[roll.number % places.size]
  strand[at].form = if strand[at].form == :legs { :bud } else { :part }
  at
}

// A claim can't call a function that edits its argument, so this gives what `smudge` would leave.
// `raised_copy` does the same for `raise`, in garden/rearing.stet.
pub fn smudged_copy(take worn: Strand, leaf: Pattern, roll: Roll) -> (Strand, Int?) {
  changed = smudge(edit worn, leaf, roll)
  (worn, changed)
}
