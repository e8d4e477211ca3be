// What's left to chance in a practice cord. It's a port, so that a test can deal a cord's twin.
pub port Chance {
  seed() -> Int
  coin() -> Bool
}

pub data RealChance {}

pub RealChance is Chance {
  fn seed(self) -> Int { Random.below(1 << 40) }
  fn coin(self) -> Bool { Random.below(2) == 0 }
}
