import ./dice { loaded }
import ./notation { spell, strand }

fn after_eating(text: Str, leaf: Pattern, roll: Size) -> Text {
  var genes: Strand = strand(text)
  _ = smudge(edit genes, leaf, loaded(roll))
  spell(genes)
}

test "a leaf turns legs into a bud, or a bud into a part" {
  expect after_eating("zL w.LBP sL", :wave, 0) == "zL w.BBP sL"
  expect after_eating("zL w.LBP sL", :wave, 1) == "zL w.LPP sL"
}

test "bare genes and finished parts don't smudge" {
  expect after_eating("z.P wL", :zigzag, 5) == "z.P wL"
  expect outlook(strand("z.P wL"), :zigzag) == :no_effect
}

test "a leaf is safe only while the last pair is out of its reach" {
  expect outlook(strand("zLLB"), :zigzag) == :safe
  expect outlook(strand("z.L."), :zigzag) == :risky(1)
}

test "the stated odds are the real ones" {
  expect outlook(strand("zL wL s.BLBP"), :spot) == :risky(3)
  outcomes = List.filled_by(30, roll => after_eating("zL wL s.BLBP", :spot, roll))
  expect outcomes.count(it => not can_walk(strand(it))) == 10
}

test "a safe leaf is as likely to pick one gene as another" {
  expect outlook(strand("zL.LPB"), :zigzag) == :safe
  outcomes = List.filled_by(30, roll => after_eating("zL.LPB", :zigzag, roll))
  expect ["zB.LPB", "zL.BPB", "zL.LPP"].map(one => outcomes.count(it => it == one)) == [10, 10, 10]
}
