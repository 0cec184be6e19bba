// The dice that pick the gene for a leaf to smudge.
import ./gene { max_genes }

// Every number up to 18 divides this one, so a roll picks evenly among a strand's genes.
pub const sides = 12_252_240

// Only this file can make one, so no other code can load the dice.
pub type Roll { pub readonly number: Size }

pub fn throw() -> Roll {
  // A roll is one throw, just as it fell.
  claim Random.below.calls.size == 1
  claim after Random.below(limit) returned fell { limit == sides and result.number == fell }

  Roll { number: Random.below(sides) }
}

pub proof fn sides_divide_evenly(choices: Int) {
  require 1 <= choices <= max_genes
  claim sides % choices == 0
}
