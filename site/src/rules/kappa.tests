fn after_holding(ticks: Int) -> Kappa {
  var kappa = Kappa {}
  for _ in 0..ticks { expect kappa.step(true) is none }
  kappa
}

test "a dip gives one toss, when the button is let go" {
  var kappa = after_holding(9)
  expect kappa.step(false) == Toss { power: 9 }
  expect kappa.step(false) is none
  expect kappa.is_upright()
}

test "the strongest toss doesn't tip the dish, but one tick more does" {
  expect not after_holding(24).is_tipped()
  expect after_holding(25).is_tipped()
}

test "he rises from a long bow in eight ticks, without a toss" {
  var kappa = after_holding(100)
  for _ in 0..8 {
    expect not kappa.is_upright()
    expect kappa.step(false) is none
  }

  expect kappa.is_upright()
}
