// How many pennies one issue has in each town, or one town has of each issue.
pub fn counts(money: Coinage, issue: Size? = none, town: Town? = none) -> List<Int> {
  towns = Town.all.filter(it => town is none or it == town)
  money.issues
    .filter(it => issue is none or it.coin.number == issue)
    .flat_map(it => towns.map(place => Int(it.spread.at(place))))
}

test "a new penny starts in the capital alone, in place of old ones" {
  var coinage = Coinage()
  coinage.strike(Face.even(3))
  expect counts(coinage, issue: 1) == [550, 0, 0, 0, 0, 0, 0, 0, 0]
  expect counts(coinage, issue: 0) == [150, 300, 300, 300, 300, 300, 300, 300, 300]
}

test "a new penny goes one road further each year" {
  var coinage = Coinage()
  coinage.strike(Face.even(3))
  coinage.pass_year()
  expect counts(coinage, issue: 1) == [683, 132, 132, 132, 0, 0, 0, 0, 0]
  for years in 1..=5 {
    for town in Town.all {
      if town.roads_from_mint < 3 {
        expect (coinage.issues[1].spread.at(town) > 0) == (town.roads_from_mint <= years)
      }
    }

    coinage.pass_year()
  }
}

test "after thirty years the old queen lingers in the hills, and no penny has gone astray" {
  var coinage = Coinage()
  for year in 0..30 {
    if year % 5 == 0 { coinage.strike(Face.even(3)) }
    coinage.pass_year()
  }

  expect coinage.issues[0].spread.at(:high_cold) * 10 > coinage.pennies_in(:high_cold)
  expect coinage.issues[0].spread.at(capital) * 100 < coinage.pennies_in(capital)
  expect Town.all.sum(town => coinage.pennies_in(town)) == 9 * 300 + 36 * 400
}

test "added pennies go to one issue in one town" {
  var coinage = Coinage()
  coinage.strike(Face.even(3))
  coinage.pass_year()
  mothers = counts(coinage, issue: 0)
  coinage.add_pennies(1, :barleywick, 50)
  expect counts(coinage, issue: 1) == [683, 132, 182, 132, 0, 0, 0, 0, 0]
  expect counts(coinage, issue: 0) == mothers
}
