import ./coinage { counts }
import ./outlook { share_like_queen }
import ./players { make, moves_to_tinhollow, stay }
import ./purse { Habit }
import ./realm { Town }
import ./reign { Move, Reign }

// The year of the penny that she has just been paid in.
fn taxes(reign: Reign) -> Int? {
  if reign.news() is some(:taxes(coin)) { coin.year } else { none }
}

// An honest queen of seed 7, who has just come to this town in 1501.
fn first_visit(town: Town) -> Reign {
  var reign = Reign(7)
  make(edit reign, [:strike(reign.queen()), :travel(town)])
  reign
}

// She has overheard the truth in Saltmouth, and been obeyed in Fleecing in 1502.
fn paid_in_fleecing() -> Reign {
  var reign = first_visit(:saltmouth)
  stay(edit reign, :fleecing, 1502)
  make(edit reign, [:approach(:earner)])
  reign
}

// She has kept those taxes, and come back to Fleecing in 1507 with another order.
fn back_in_fleecing() -> Reign {
  var reign = paid_in_fleecing()
  stay(edit reign, :fleecing, 1505)
  stay(edit reign, :saltmouth, 1506)
  stay(edit reign, :fleecing, 1507)
  reign
}

test "a truth that she overhears pays nothing" {
  var reign = first_visit(:saltmouth)
  make(edit reign, [:approach(:earner)])
  expect reign.renown().total() == 10 and taxes(reign) is none and reign.chest is none
}

test "a town that obeys her fills her empty chest, and keeps its own pennies" {
  var reign = paid_in_fleecing()
  expect reign.renown().total() == 20 and taxes(reign) == 1501 and reign.chest == 1
  expect not reign.allows(:scatter)
  stay(edit reign, :fleecing, 1503)
  expect taxes(reign) is none and reign.chest == 1 and reign.allows(:scatter)
  expect counts(reign.money, town: :fleecing) == [240, 233]
}

test "one town's taxes can buy the next town's obedience, and its taxes too" {
  var reign = paid_in_fleecing()
  stay(edit reign, :tinhollow, 1503)
  expect share_like_queen(reign, :tinhollow) == 3
  make(edit reign, [:scatter])
  expect share_like_queen(reign, :tinhollow) == 67
  make(edit reign, [:approach(:earner)])
  expect reign.renown().total() == 30 and taxes(reign) == 1501 and reign.chest == 1
  expect not reign.allows(:scatter)
  make(edit reign, [:ride_on])
  expect share_like_queen(reign, :high_cold) == 14
}

test "a town that ignores her pays nothing" {
  var reign = first_visit(:fleecing)
  make(edit reign, [:approach(:earner)])
  expect reign.encounters.map(it => (it.purpose, it.outcome())) == [(:command, :lost)]
  expect taxes(reign) is none
  make(edit reign, [:ride_on])
  expect reign.chest is none
}

test "a chest that isn't empty keeps its older pennies" {
  var reign = back_in_fleecing()
  make(edit reign, [:approach(:earner)])
  expect reign.encounters.last() is some(it) and (it.purpose, it.outcome()) == (:command, :won)
  expect reign.renown().total() == 30 and taxes(reign) is none and reign.chest == 1
}

test "a chest that she has just scattered is filled with the newest penny, and no purse changes" {
  var reign = back_in_fleecing()
  make(edit reign, [:scatter])
  before = copy reign
  make(edit reign, [:approach(:earner)])
  expect taxes(reign) == 1506 and reign.chest == 2 and reign.money == before.money
  for town in Town.all {
    for habit in Habit.all {
      expect reign.meeting(town, :command, habit) == before.meeting(town, :command, habit)
    }
  }

  make(edit reign, [:ride_on])
  expect counts(reign.money, town: :fleecing) == [160, 610, 364]
}

test "neither a truth, an arrest nor a witness who backs her fills the chest" {
  var reign = Reign.replay(7, moves_to_tinhollow())
  make(edit reign, [:scatter])
  for (year, move) in [
    (1508, Move.approach(:hoarder)), (1509, :arrest(:earner)), (1511, :approach(:earner)),
  ] {
    stay(edit reign, :tinhollow, year)
    make(edit reign, [move])
    expect reign.encounters.last()?.outcome() == :won
    expect taxes(reign) is none and reign.chest is none
  }

  expect reign.renown().total() == 70
}

test "a year in Crownbridge changes her taxes for the newest penny" {
  var reign = paid_in_fleecing()
  stay(edit reign, :fleecing, 1505)
  stay(edit reign, :crownbridge, 1506)
  expect reign.chest == 1
  stay(edit reign, :crownbridge, 1507)
  expect reign.chest == 2
}

test "a town pays in the issue before until the newest could have reached it" {
  var reign = paid_in_fleecing()
  stay(edit reign, :fleecing, 1506)
  make(edit reign, [:scatter, :approach(:earner)])
  expect reign.money.newest().year == 1506 and taxes(reign) == 1501 and reign.chest == 1
}

test "the newest penny comes within reach at one road a year, even of a town that holds none" {
  var money = first_visit(:crownbridge).money
  for reached in [
    [1, 0, 0, 0, 0, 0, 0, 0, 0],
    [1, 1, 1, 1, 0, 0, 0, 0, 0],
    [1, 1, 1, 1, 1, 1, 1, 0, 0],
    [1, 1, 1, 1, 1, 1, 1, 1, 1],
  ] {
    expect Town.all.map(town => Int(money.newest_in_reach(town).number)) == reached
    if money.year == 1504 { expect money.issues[1].spread.at(:high_cold) == 0 }
    money.pass_year()
  }
}
