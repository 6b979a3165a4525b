import ./face { Face }
import ./fortune { Fortune }

// Counts the new pennies in a thousand purses, just after an issue.
fn new_pennies(town: Town, habit: Habit) -> Int {
  var money = Coinage(), rng = random.new(1), count = 0
  money.strike(Face.even(3))
  for _ in 0..1000 {
    purse = Purse(money, town, habit, edit rng)
    expect purse.coins.size == 3
    count += purse.coins.count(coin => coin.number == 1)
  }

  count
}

// Of the capital's 700 pennies 550 are new, so the shares should be 95%, 79% and 62%.
test "spenders hold newer pennies than their town does, and hoarders older" {
  expect 2760 < new_pennies(:crownbridge, :spender) < 2960
  expect 2260 < new_pennies(:crownbridge, :earner) < 2460
  expect 1750 < new_pennies(:crownbridge, :hoarder) < 1950
}

expect new_pennies(:saltmouth, :spender) == 0

test "late in a reign, each town's people draw on its own mix of issues, by their own habits" {
  var money = Coinage()
  for year in 0..22 {
    if year % 5 == 0 { money.strike(Face.even(3)) }
    money.pass_year()
  }

  (town, habit) =
    (each(Town.crownbridge, :nunsford, :high_cold), each(Habit.spender, :earner, :hoarder))
  coins = List
    .filled_by(1000, seed => Fortune(u32(seed)).purse(money, town, habit).coins)
    .flat_map(it => it)
  for number in 0..money.issues.size {
    // The share of the town's pennies that are of this issue or an older one.
    share = F64(money.issues[..number + 1].sum(issue => issue.spread.at(town)))
      / F64(money.pennies_in(town))
    expected = match habit {
      :spender => share * share
      :earner => share
      :hoarder => 1.0 - (1.0 - share) * (1.0 - share)
    }

    // With 3,000 pennies, chance accounts for less than this.
    expect (F64(coins.count(coin => coin.number <= number)) / 3000.0 - expected).abs() < 0.03
  }
}
