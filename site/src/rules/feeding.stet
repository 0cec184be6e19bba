// Each kind of leaf smudges one gene of its pattern: legs become a bud, and a bud becomes a part.
// Chance picks the gene, which is why a breeder wants spare copies.
import ./anatomy { can_walk, tally }
import ./gene { Gene, Pattern, Strand }

pub table leaf_name(pattern: Pattern) -> Str {
  :zigzag => "Thistle"
  :wave   => "Cress"
  :spot   => "Glowwort"
}

fn is_target(gene: Gene, leaf: Pattern) -> Bool {
  gene.pattern == leaf and gene.form is :legs | :bud
}

// Returns the positions of the genes that a leaf might smudge, each as likely as the next.
pub fn targets(strand: [Gene], leaf: Pattern) -> List<Int> {
  claim every at in result { 0 <= at < strand.size and is_target(strand[at], leaf) }

  var found = List<Int>()
  for at, gene in strand {
    if is_target(gene, leaf) { found.push(at) }
  }

  found
}

// `risky` gives the odds that the leaf takes the last pair of legs of its pattern.
pub type Outlook = no_effect | safe | risky(one_in: Int)

pub fn outlook(strand: [Gene], leaf: Pattern) -> Outlook {
  count = targets(strand, leaf).size
  if count == 0 { return :no_effect }
  if tally(strand, leaf, :legs) == 1 { :risky(count) } else { :safe }
}

// Smudges the gene that `roll` picks, and returns its position, or none if there's none to smudge.
pub fn smudge(edit strand: Strand, leaf: Pattern, roll: Size) -> Int? {
  // Only that one gene changes.
  claim strand.size == (old strand).size
  claim every i in 0..strand.size { result == i or strand[i] == (old strand)[i] }

  // A leaf that's called safe never costs a needed pair of legs.
  claim if outlook(old strand, leaf) == :safe and can_walk(old strand) { can_walk(strand) }

  places = targets(strand, leaf)
  if places.is_empty() { return none }
  at = places[roll % places.size]
  strand[at].form = if strand[at].form == :legs { :bud } else { :part }
  at
}
