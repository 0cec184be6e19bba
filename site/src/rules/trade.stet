// Where two strands can cross, and what comes out when they do.
import ./gene { Gene, Strand, difference, max_genes }

// How many shades the genes around a crossing may differ by, both sides together.
pub const tolerance = 2

// The number of genes that lie before the cut, on each strand.
pub data Crossing { top: Size, bottom: Size }

// How many places the bottom strand has slid toward the tail, to bring the two cuts together.
pub fn Crossing.slip(self) -> Int {
  claim @bottom + result == @top

  Int(@top) - @bottom
}

// The rule for slipping, in words of its own, so that it shares no mistake with the code.
pub spec fn neighbors_match(top: [Gene], bottom: [Gene], at: Crossing) -> Bool {
  (i, j) = (at.top, at.bottom)
  0 < i < top.size
    and 0 < j < bottom.size
    and top[i - 1].pattern == bottom[j - 1].pattern
    and top[i].pattern == bottom[j].pattern
    and (Int(top[i - 1].form) - Int(bottom[j - 1].form)).abs()
        + (Int(top[i].form) - Int(bottom[j].form)).abs()
      <= 2
}

// Whether the genes on both sides of the cut are alike enough for the strands to cross there.
pub fn is_match(top: [Gene], bottom: [Gene], at: Crossing) -> Bool {
  claim result == neighbors_match(top, bottom, at)

  if not (0 < at.top < top.size and 0 < at.bottom < bottom.size) { return false }
  ahead = difference(top[at.top - 1], bottom[at.bottom - 1]) else return false
  behind = difference(top[at.top], bottom[at.bottom]) else return false
  ahead + behind <= tolerance
}

// Strands can cross where they match, unless a new strand would be too long.
pub fn can_cross(top: [Gene], bottom: [Gene], at: Crossing) -> Bool {
  claim result
    == (neighbors_match(top, bottom, at)
      and at.top + bottom.size - at.bottom <= 18
      and at.bottom + top.size - at.top <= 18)

  // The length comes first, since it rules out most places on long strands at little cost.
  longer = max(bottom.size + at.slip(), top.size - at.slip())
  longer <= max_genes and is_match(top, bottom, at)
}

// Lists every place where the strands can cross, from head to tail.
pub fn crossings(top: [Gene], bottom: [Gene]) -> List<Crossing> {
  claim every at in result { can_cross(top, bottom, at) }
  claim every at: Crossing {
    if can_cross(top, bottom, at) { result.has(at) }
  }

  var found = List<Crossing>()
  for i in 0..top.size {
    for j in 0..bottom.size {
      invariant every at: Crossing {
        if (at.top < i or (at.top == i and at.bottom < j)) and can_cross(top, bottom, at) {
          found.has(at)
        }
      }

      here = Crossing { top: i, bottom: j }
      if can_cross(top, bottom, here) { found.push(here) }
    }
  }

  found
}

// Whether `made` is the first `kept` genes of `head`, and then all but the first `lost` of `tail`.
pub spec fn is_spliced(made: [Gene], head: [Gene], kept: Int, tail: [Gene], lost: Int) -> Bool {
  made.size == kept + tail.size - lost and every i in 0..made.size {
    made[i] == if i < kept { head[i] } else { tail[i - kept + lost] }
  }
}

// Cuts both strands, and swaps their tails.
pub fn trade(top: Strand, bottom: Strand, at: Crossing) -> (Strand, Strand) {
  // No caller can trade at a place where the neighbors don't match.
  proved require can_cross(top, bottom, at)

  // The strands that come out hold exactly the genes that went in.
  claim is_permutation(result.0 + result.1, top + bottom)

  // Each keeps its own genes up to the cut, and goes on with the other's, all in their order.
  claim is_spliced(result.0, top, at.top, bottom, at.bottom)
  claim is_spliced(result.1, bottom, at.bottom, top, at.top)

  // One gains just as many as the strands slipped by, and the other loses them.
  claim result.0.size == bottom.size + at.slip() and result.1.size == top.size - at.slip()

  (top[..at.top] + bottom[at.bottom..], bottom[..at.bottom] + top[at.top..])
}
