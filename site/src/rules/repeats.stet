// A repeat begins when a trade first puts two copies of the very same gene on one strand.
import ./gene { Gene, Origin, Strand }

// Whether two genes are the same one, however each has been smudged since.
pub fn is_same_gene(a: Gene, b: Gene) -> Bool { a.pattern == b.pattern and a.history == b.history }

// Writes `origin` into the history of each gene that the strand holds for a second time.
pub fn mark_repeats(strand: Strand, origin: Origin) -> Strand {
  // Marking only takes notes: it adds, drops, moves and smudges nothing.
  claim result.size == strand.size
  claim every i in 0..strand.size {
    result[i].pattern == strand[i].pattern and result[i].form == strand[i].form
  }

  List.filled_by(strand.size, i => marked(strand[i], strand[..i], origin))
}

fn marked(take gene: Gene, ahead: [Gene], origin: Origin) -> Gene {
  if ahead.any(other => is_same_gene(other, gene)) { gene.history.push(origin) }
  gene
}

// A copy's position on its strand, where it began, and the position of the gene that it was copied
// from. `source` is none if a later trade took that gene away.
pub data Repeat { key at: Int, origin: Origin, source: Int? }

pub fn repeats(strand: [Gene]) -> List<Repeat> {
  var found = List<Repeat>()
  for at, gene in strand {
    var original = copy gene
    origin = original.history.pop() else continue
    found.push(Repeat {
      at,
      origin,
      source: strand.find_where(other => is_same_gene(other, original)),
    })
  }

  found
}
