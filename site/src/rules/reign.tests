import ./face
import ./players { crowns_kept, flatterer, play_on, reign_of, stay, visitor }

const plain = Face.even(3)

test "the queen travels only along a road, and a move out of turn does nothing" {
  var reign = Reign.replay(1, [:travel(:saltmouth), :ride_on, :strike(plain), :strike(plain)])
  expect reign.town == :crownbridge and reign.own_coins().size == 1
  reign.play(:travel(:high_cold))
  expect reign.stage == :on_the_road
  reign.play(:travel(:saltmouth))
  expect reign.town == :saltmouth and not reign.allows(:ride_on)
}

test "a town has one errand for each issue" {
  reign = Reign.replay(1, [
    :strike(plain),
    :travel(:saltmouth),
    :approach(:earner),
    :ride_on,
    :travel(:saltmouth),
    :approach(:earner),
  ])
  expect reign.encounters.size == 1 and reign.allows(:ride_on) and reign.year() == 1502
}

test "a year in the capital fills the chest, which can be scattered once" {
  var reign = Reign.replay(1, [:strike(plain), :travel(:crownbridge)])
  expect not reign.allows(:scatter)
  for move in [Move.approach(:earner), :ride_on, :travel(:fleecing), :scatter, :scatter] {
    reign.play(move)
  }

  expect reign.chest is none
  expect reign.money.issues[1].spread.at(:fleecing) == 132 + 600
}

test "a reign has six issues, thirty years and nine witnesses" (seed: u32, flattery: face.Percent) {
  reign = reign_of(seed, it => flatterer(it, flattery))
  expect reign.own_coins().map(coin => coin.year) == [1501, 1506, 1511, 1516, 1521, 1526]
  expect reign.year() == 1531
  expect reign.witnesses.map(witness => witness.purse.town) == Town.all
  for encounter in reign.encounters + reign.witnesses { expect encounter.purse.coins.size == 3 }
}

test "a town is a friend if her last errand there went well, and she answered the impostor" (
  seed: u32,
) {
  var reign = Reign(seed), friends = Set<Town>()
  while reign.stage != :at_assize {
    before = copy reign
    reign.play(flatterer(reign, 20))
    if reign.stage == :met {
      outcome = reign.encounters[reign.encounters.size - 1].outcome()
      if outcome == :won { friends.add(reign.town) }
      if outcome == :lost { friends.swap_remove(reign.town) }
    } else if reign.stage is :minting | :at_assize {
      for town, errand in before.errands {
        if errand == :dispute { friends.swap_remove(town) }
      }
    }

    expect reign.friends == friends
  }
}

test "a friendly town sends the queen's best witness, and any other her worst" (seed: u32) {
  reign = reign_of(seed, it => flatterer(it, 25))
  for witness in reign.witnesses {
    town = witness.purse.town
    outcomes = Habit.all.map(habit => reign.meeting(town, :dispute, habit).outcome())
    if reign.friends.has(town) {
      expect (witness.outcome() == :won) == outcomes.has(:won)
    } else {
      expect (witness.outcome() == :lost) == outcomes.has(:lost)
    }
  }
}

test "honesty usually keeps the crown, and unbroken vanity loses it" {
  expect 12 <= crowns_kept(20, it => flatterer(it, 0)) <= 15
  expect crowns_kept(20, it => flatterer(it, 70)) <= 1
}

test "an old chest keeps its issue on the road, and is emptied only where she is" {
  var reign = Reign(1)
  stay(edit reign, :crownbridge, 1506, portrait: plain)
  stay(edit reign, :saltmouth, 1513, portrait: plain)
  stay(edit reign, :fleecing, 1514, portrait: plain)
  expect reign.year() == 1514 and reign.chest == 2 and reign.money.newest().number == 3

  var expected = copy reign.money.issues
  expected[2].spread.set(:fleecing, expected[2].spread.at(:fleecing) + 600)
  reign.play(:scatter)
  expect reign.money.issues == expected
}

test "years spent anywhere but the capital leave the chest empty, until an order is obeyed" {
  var reign = Reign(1)
  for years, town in [
    Town.saltmouth, :fleecing, :tinhollow, :high_cold, :ravenscar, :eelmarsh, :barleywick,
    :nunsford, :ravenscar, :ravenscar,
  ] {
    _ = play_on(
      edit reign,
      it => visitor(it, town, portrait: plain),
      until: it => it.year() > 1501 + years,
    )
    was_obeyed = reign.encounters.any(it => it.purpose == :command and it.outcome() == :won)
    expect (reign.chest is none) == not was_obeyed
  }

  expect reign.chest == 2
}

test "a year in the capital changes an older penny in the chest for the newest" {
  var reign = Reign(1)
  stay(edit reign, :crownbridge, 1506, portrait: plain)
  expect reign.chest == 1
  stay(edit reign, :crownbridge, 1507)
  expect reign.chest == 2
}

test "the penny bears the portrait that she approved" (portrait: Face) {
  reign = Reign.replay(1, [:strike(portrait)])
  expect reign.own_coins() == [Coin { number: 1, year: 1501, portrait }]
}

test "a witness who backs neither is counted for nobody" {
  reign = reign_of(7, it => flatterer(it, 33))
  expect reign.witnesses[Int(each(Town.crownbridge, :fleecing))].outcome() == :drawn
  expect reign.tally() == Tally { queen: 0, impostor: 7 }
}

test "the queen ages as the years pass, and the impostor is still young" {
  var reign = Reign(7)
  expect reign.queen() == Face { hair: 4, eyes: 2, nose: 4, mouth: 4, chin: 4 }
  stay(edit reign, :crownbridge, 1511, portrait: plain)
  expect reign.queen() == Face { hair: 9, eyes: 5, nose: 7, mouth: 8, chin: 7 }
  expect reign.impostor() == Face { hair: 1, eyes: 1, nose: 1, mouth: 1, chin: 0 }
}

// A save is only a seed and moves, so if these figures change, `current_edition` has to go up.
test "a seed deals the same reign that it always has" {
  reign = reign_of(7, it => flatterer(it, 25))
  expect reign.renown().total() == 368
  expect reign.witnesses.map(witness => witness.purse.coins.map(coin => "{coin.number}").join(""))
    == ["666", "664", "646", "610", "465", "546", "113", "641", "111"]
}

test "scattering pennies that look like her doesn't make someone forget her" {
  var reign = Reign(2174)
  stay(edit reign, :crownbridge, 1520, portrait: plain)
  stay(edit reign, :crownbridge, 1521)
  stay(edit reign, :fleecing, 1522)
  stay(edit reign, :tinhollow, 1523)
  stay(edit reign, :high_cold, 1524)

  // The hermit knows her by three of her mother's pennies, and the chest's are more like her still.
  expect reign.meeting(:high_cold, :command, :hoarder).purse.coins == [coinage.mothers_coin; 3]
  expect reign.meeting(:high_cold, :command, :hoarder).outcome() == :won
  expect reign.chest == 5 and face.likeness(reign.money.newest().portrait, reign.queen()) == 94
  reign.play(:scatter)
  reign.play(:approach(:hoarder))
  expect reign.encounters[reign.encounters.size - 1].outcome() == :won
}
