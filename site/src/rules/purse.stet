// The pennies that one person has handled.
import json { Json }
import random
import ./calendar { issue_count }
import ./coinage { Coin, Coinage }
import ./realm { Town }
import ./trade { most_pennies }

pub const purse_size = 3

// What someone does with money decides which of a town's pennies end up in their purse.
pub table Habit | label: Str {
  spender       | "Takes the newest coin"
  earner        | "Takes whatever comes"
  hoarder       | "Hoards the oldest coin"
}

pub Habit is Json

// Only this file makes one, so a purse never holds a penny that couldn't have got there.
pub type Purse { pub readonly town: Town, pub readonly year: Int, pub readonly coins: List<Coin> }
  claim @coins.size == 3
  claim every coin in @coins { coin.year <= @year and coin.can_reach(@town, @year) }

pub fn Purse.new(money: Coinage, town: Town, habit: Habit, edit rng: random.Rng) -> Purse {
  claim result.town == town and result.year == money.year

  // Every penny in it is of an issue that's in that town now.
  claim every coin in result.coins {
    money.issues.any(issue => issue.coin == coin and issue.spread.at(town) > 0)
  }

  present = money.issues.filter(issue => issue.spread.at(town) > 0)
  weights = present.map(issue => F64(issue.spread.at(town)))
  prove every issue in present { 1 <= issue.spread.at(town) <= most_pennies }
  var coins = List<Coin>()
  for _ in 0..purse_size {
    (first, second) = (draw(weights, edit rng), draw(weights, edit rng))
    coins.push(present[habit.keeps(first, second)].coin)
  }

  Purse { town, year: money.year, coins }
}

// A draw fails if its weights add up to nothing or to infinity, which these can't.
fn draw(weights: [F64], edit rng: random.Rng) -> Int {
  proved require 1 <= weights.size <= issue_count + 1
  proved require every weight in weights { 1.0 <= weight <= F64(most_pennies) }
  claim never panics
  claim 0 <= result < weights.size

  rng.weighted(weights) else never
}

// This purse, once an issue has been scattered in its town. `offered` is what its owner would draw
// from the town's new mix, of which only the scattered pennies are really there to be picked up.
pub fn Purse.after_scattering(self, number: Size, offered: Purse) -> Purse {
  proved require offered.town == @town and offered.year == @year
  claim result.town == @town and result.year == @year and result.gains_only(number, self)
  claim every place, coin in offered.coins {
    result.coins[place] == (if coin.number == number { coin } else { @coins[place] })
  }

  var coins = copy @coins
  for place, coin in offered.coins {
    if coin.number == number { coins[place] = coin }
  }

  Purse { ..self, coins }
}

// Each penny is the one that was in its place before, or else of the issue that was scattered.
pub spec fn Purse.gains_only(self, number: Size, before: Purse) -> Bool {
  every place in 0..3 {
    @coins[place] == before.coins[place] or @coins[place].number == number
  }
}

// Of two pennies that pass through someone's hands, given by their order of issue, one is kept.
fn Habit.keeps(self, first: Int, second: Int) -> Int {
  match self {
    :spender => max(first, second)
    :earner => first
    :hoarder => min(first, second)
  }
}
