pub fn odds(hits: Int, out_of: Int) -> Chance {
  expect certain % out_of == 0
  certain / out_of * hits
}

test describe_chance {
  0                => "no chance"
  1                => "under 1%"
  odds(1, 100) - 1 => "under 1%"
  odds(1, 100)     => "1%"
  odds(1, 2) - 1   => "49%"
  odds(1, 2)       => "50%"
  odds(7, 9)       => "77%"
  certain - 1      => "99%"
  certain          => "certain"
}

test either {
  0, 0                     => 0
  0, 1                     => 1
  odds(1, 2), odds(1, 2)   => odds(3, 4)
  odds(7, 9), odds(7, 9)   => odds(77, 81)
  odds(7, 9), odds(77, 81) => odds(721, 729)
  certain - 1, certain - 1 => (certain - 1)
  certain, 0               => certain
}
