import ./face { Face }

// Counts the new pennies in a thousand purses, just after an issue.
fn new_pennies(town: Town, habit: Habit) -> Int {
  var money = Coinage(), rng = random.new(1), count = 0
  money.strike(Face.even(3))
  for _ in 0..1000 {
    purse = Purse(money, town, habit, edit rng)
    expect purse.coins.size == 3
    count += purse.coins.count(coin => coin.number == 1)
  }

  count
}

// Of the capital's 700 pennies 550 are new, so the shares should be 95%, 79% and 62%.
test "spenders hold newer pennies than their town does, and hoarders older" {
  expect 2760 < new_pennies(:crownbridge, :spender) < 2960
  expect 2260 < new_pennies(:crownbridge, :earner) < 2460
  expect 1750 < new_pennies(:crownbridge, :hoarder) < 1950
}

expect new_pennies(:saltmouth, :spender) == 0
