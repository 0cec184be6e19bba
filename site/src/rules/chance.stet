// Exact chances, as whole numbers of one tiny unit.

// Every number up to 16 divides this one. A walker has no more genes than that of one pattern, so
// each gene that a leaf might pick gets a whole number of these ways for a meal to go.
pub const ways = 720_720

// There are this many ways for two youngsters' six meals to go.
pub const certain: i128 = i128(ways) * ways * ways * ways * ways * ways

pub type Chance = i128 where 0 <= it <= certain

// The chance that at least one of two independent tries succeeds. It's exact for two youngsters.
// For a whole brood it's rounded down to a unit, which can't change how it's shown.
pub fn either(a: Chance, b: Chance) -> Chance {
  // It fails only if both do.
  spec failures = (certain - a) * (certain - b)
  claim (certain - result - 1) * certain < failures <= (certain - result) * certain

  both_fail = (certain - a).mul_div(certain - b, certain, :ceiling) else never
  certain - both_fail
}

pub fn describe_chance(chance: Chance) -> Text {
  if chance == certain { return "certain" }
  if chance == 0 { return "no chance" }
  percent = chance * 100 / certain
  if percent == 0 { "under 1%" } else { "{percent}%" }
}
