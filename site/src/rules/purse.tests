import ./face { Face }

// Counts the new pennies in a thousand purses, just after an issue.
fn new_pennies(town: Town, habit: Habit) -> Int {
  var money = Coinage(), rng = random.new(1), count = 0
  money.strike(Face.even(3))
  for _ in 0..1000 {
    purse = Purse(money, town, habit, edit rng)
    expect purse.coins.size == 3
    count += purse.coins.count(coin => coin.number == 1)
  }

  count
}

// Seven in ten of the capital's pennies are new, so the shares should be 91%, 70% and 49%.
test "spenders hold newer pennies than their town does, and hoarders older" {
  expect 2630 < new_pennies(:crownbridge, :spender) < 2830
  expect 2000 < new_pennies(:crownbridge, :earner) < 2200
  expect 1370 < new_pennies(:crownbridge, :hoarder) < 1570
}

expect new_pennies(:saltmouth, :spender) == 0
