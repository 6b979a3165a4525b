import ./face

// Pennies whose portraits have the same wear in every feature, so a notch between two is 5%.
fn pennies(wears: [face.Wear]) -> List<Coin> {
  wears.map(wear => Coin { number: 1, year: 1501, portrait: Face.even(wear) })
}

test "80% is enough to be recognized, and 79% isn't" {
  expect recognizes(pennies([0, 6]), Face.even(10))
  expect not recognizes(pennies([0, 6]), Face.even(10).retouched(:nose, 11))
}

test "a witness goes by each claimant's best coin, and not by the most coins" {
  expect backing(pennies([3, 3, 16]), Face.even(16), Face.even(2)) == :queen
  expect backing(pennies([3, 14, 14]), Face.even(16), Face.even(2)) == :impostor
}

test "a witness backs the closer likeness even when neither is recognized" {
  expect backing(pennies([10]), Face.even(16), Face.even(2)) == :queen
}

test "a tie, or an empty purse, backs nobody" {
  expect backing(pennies([9]), Face.even(16), Face.even(2)) == :neither
  expect backing([], Face.even(16), Face.even(2)) == :neither
  expect not recognizes([], Face.even(16))
}

expect closest(pennies([0, 9, 9, 20]), Face.even(10)) == Match { position: 1, likeness: 95 }
