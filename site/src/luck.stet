// Where the stops fall, and how big their crowds are, all comes from one seed. It's behind a port
// so that a test can choose it, and so work out what the page should show.

pub port Luck {
  seed() -> Int
}

pub data RandomLuck {}

pub RandomLuck is Luck {
  fn seed(self) -> Int { Random.below(1_000_000) }
}
