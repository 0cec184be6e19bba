import random
import ./anatomy { can_walk }
import ./chance { certain, odds }
import ./dice { loaded }
import ./feeding { appetite, smudge, targets }
import ./gene { Form, Gene, Strand }
import ./notation { spell, strand }

fn forecast(text: Str, room: Room, breed: Breed) -> (Chance, Advice?) {
  (chance_for(strand(text), room, [breed]), advice_for(strand(text), room, [breed]))
}

test forecast {
  "z.LL. w.L. sL", 3, :unicorn               => (odds(1, 2), some(:feed(:zigzag)))
  "z.BL. w.L. sL", 2, :unicorn               => (odds(1, 2), some(:feed(:zigzag)))
  "z.LL. w.L. sL", 1, :unicorn               => (0, none)
  "z.PL. w.L. sL", 0, :unicorn               => (certain, some(:raise))
  "z.PP. w.L. sL", 3, :unicorn               => (0, none)
  "zLB wLLB sLP", 3, :patchwork              => (odds(7, 9), some(:feed(:wave)))
  "zLB wLLB sLP", 1, :patchwork              => (odds(1, 2), some(:feed(:zigzag)))
  "zLLLLLB wLLLLLB sLLLLLB", 3, :pilgrim     => (odds(1, 216), some(:feed(:zigzag)))

  // A safe thistle first would do as well, but it would take a meal more.
  "zLL wLB sL", 3, :paddler                  => (odds(1, 2), some(:feed(:wave)))

  // This has the most genes that a leaf can choose among.
  "zL wL sLLLLLLLLLLLLLLLB", 1, :night_light => (odds(1, 16), some(:feed(:spot)))
}

// A slow model, which feeds real strands with the game's own `smudge`, once for each gene that a
// roll can pick.
pub fn played_chance(genes: Strand, room: Int, wanted: [Breed]) -> Chance {
  if can_walk(genes) and wanted.any(it => it.fits(genes)) { return certain }
  if room == 0 { return 0 }
  Pattern.all.map(leaf => played_chance_after(leaf, genes, room, wanted)).max() else 0
}

fn played_chance_after(leaf: Pattern, genes: Strand, room: Int, wanted: [Breed]) -> Chance {
  choices = targets(genes, leaf).size
  if choices == 0 { return 0 }
  var total: i128 = 0
  for roll in 0..choices {
    var fed: Strand = copy genes
    _ = smudge(edit fed, leaf, loaded(roll))
    total += played_chance(fed, room - 1, wanted)
  }

  expect total % choices == 0
  total / choices
}

fn played_advice(genes: Strand, room: Int, wanted: [Breed]) -> Advice? {
  best = played_chance(genes, room, wanted)
  if played_chance(genes, 0, wanted) == certain { return :raise }
  if best == 0 { return none }
  fewest = (try [1, 2, 3].find_where(meals => played_chance(genes, meals, wanted) == best)) + 1
  :feed(try Pattern.all.first_where(it => played_chance_after(it, genes, fewest, wanted) == best))
}

// Mostly legs and buds, so that most of these can walk and have something to gain by eating.
pub fn random_strand(edit rng: random.Rng, longest_run: Int) -> Strand {
  forms = [Form.legs, :legs, :legs, :legs, :bud, :bud, :part, :bare]
  var genes = List<Gene>()
  for pattern in Pattern.all {
    for _ in 0..=rng.below(longest_run) {
      genes.push(Gene { pattern, form: forms[rng.below(forms.size)] })
    }
  }

  genes
}

test "the chance and the advice agree with playing out every meal" {
  set_time_limit(120s)
  var rng = random.new(each(0..10)), advised_leaves = 0
  for _ in 0..20 {
    genes = random_strand(edit rng, 5)
    several = Breed.all.filter(it => not it.fits(genes) and rng.chance(0.5))
    for wanted in [several, Breed.all.filter(it => it == Breed.all[Int(genes.size) % 12])] {
      for room in 0..=appetite {
        advice = advice_for(genes, room, wanted)
        expect (spell(genes), chance_for(genes, room, wanted), advice)
          == (spell(genes), played_chance(genes, room, wanted), played_advice(genes, room, wanted))
        if advice is some(:feed(_)) { advised_leaves += 1 }
      }
    }
  }

  expect advised_leaves >= 10
}
