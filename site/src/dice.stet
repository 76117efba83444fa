// Chance, behind a port so that a test can choose which fresh name comes up.

pub port Dice {
  roll(sides: Int) -> Int
}

pub data FairDice {}

pub FairDice is Dice {
  fn roll(self, sides: Int) -> Int { 1 + Random.below(sides) }
}
