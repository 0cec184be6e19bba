// A repeat begins when a trade first puts two copies of the very same gene on one strand.
import ./gene { Gene, Origin, Strand }
import ./trade { is_spliced }

// Whether two genes are the same one, however each has been smudged since.
pub fn is_same_gene(a: Gene, b: Gene) -> Bool { a.pattern == b.pattern and a.history == b.history }

// Whether every repeat on a strand says where it began, in the wild or in one of this many broods.
pub fn is_traced(strand: [Gene], broods: Int) -> Bool {
  every i, gene in strand {
    (every j in 0..i {
      strand[j].pattern != gene.pattern or strand[j].history != gene.history
    }) and gene.history.all(origin => has_begun_by(origin, broods))
  }
}

fn has_begun_by(origin: Origin, broods: Int) -> Bool {
  match origin {
    :wild(_) => true
    :slip(brood, _) => 1 <= brood <= broods
  }
}

spec fn are_twins(a: Gene, b: Gene) -> Bool { a.pattern == b.pattern and a.history == b.history }

spec fn comes_again(strand: [Gene], at: Int) -> Bool {
  any j in 0..at { are_twins(strand[j], strand[at]) }
}

// Writes `origin` into the history of each gene that the strand holds for a second time.
pub fn mark_repeats(strand: Strand, origin: Origin) -> Strand {
  // The later of two twins is marked, and no other gene is.
  claim every i in 0..strand.size {
    if comes_again(strand, i) {
      result[i].history == strand[i].history + [origin]
    } else {
      result[i].history == strand[i].history
    }
  }

  // Marking only takes notes: it adds, drops, moves and smudges nothing.
  claim result.size == strand.size
  claim every i in 0..strand.size {
    result[i].pattern == strand[i].pattern and result[i].form == strand[i].form
  }

  List.filled_by(strand.size, i => marked(strand[i], strand[..i], origin))
}

// A trade can put a gene on a strand twice, but not three times. So one mark tells the two apart.
pub proof fn marking_traces(
  made: Strand,
  head: [Gene],
  kept: Int,
  tail: [Gene],
  lost: Int,
  brood: Int,
  parent: Text,
) {
  require 0 <= kept <= head.size
    and 0 <= lost <= tail.size
    and is_spliced(made, head, kept, tail, lost)
  require brood >= 1 and is_traced(head, brood - 1) and is_traced(tail, brood - 1)
  claim is_traced(mark_repeats(made, :slip(brood, parent)), brood)

  // Neither strand had twins, so any two come from opposite sides of the cut.
  prove every i in 0..made.size {
    every j in 0..i {
      if are_twins(made[j], made[i]) { j < kept <= i }
    }
  }
}

// Where a gene began doesn't depend on what it grows.
pub proof fn smudging_keeps_traces(before: [Gene], after: [Gene], broods: Int) {
  require is_traced(before, broods) and after.size == before.size
  require every i in 0..after.size { are_twins(after[i], before[i]) }
  claim is_traced(after, broods)
}

fn marked(take gene: Gene, ahead: [Gene], origin: Origin) -> Gene {
  if ahead.any(other => is_same_gene(other, gene)) { gene.history.push(origin) }
  gene
}

// A copy's position on its strand, where it began, and the position of the gene that it was copied
// from. `source` is none if a later trade took that gene away.
pub data Repeat { key at: Int, origin: Origin, source: Int? }

// A repeat began at its latest copying. Its source is the gene with the same history before that.
spec fn tells_truly(repeat: Repeat, strand: [Gene]) -> Bool {
  gene = strand.get(repeat.at) else return false
  if gene.history.last() != repeat.origin { return false }
  if repeat.source is some(at) {
    0 <= at < strand.size and is_source_of(strand[at], gene)
  } else {
    every other in strand { not is_source_of(other, gene) }
  }
}

spec fn is_source_of(source: Gene, gene: Gene) -> Bool {
  source.pattern == gene.pattern and source.history == gene.history[..gene.history.size - 1]
}

pub fn repeats(strand: [Gene]) -> List<Repeat> {
  // Every copy is listed once, from head to tail.
  claim every at, gene in strand { gene.history.is_empty() or result.any(it => it.at == at) }
  claim every later in 0..result.size {
    every earlier in 0..later { result[earlier].at < result[later].at }
  }

  claim every repeat in result { tells_truly(repeat, strand) }

  var found = List<Repeat>()
  for at, gene in strand {
    var original = copy gene
    origin = original.history.pop() else continue
    found.push(Repeat {
      at,
      origin,
      source: strand.find_where(other => is_same_gene(other, original)),
    })
  }

  found
}
