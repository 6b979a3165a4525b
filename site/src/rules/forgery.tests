import ./coinage { counts }
import ./outlook { share_like_queen }
import ./players {
  crowns_kept, fair_player, homebody, hunter, make, moves_to_fleecing, moves_to_tinhollow, reign_of,
  seeker, stay,
}
import ./purse { Habit }
import ./reign { Move, Reign }

test "a forger floods Tinhollow from 1506, and the forgers cost a stay-at-home her crown" {
  var reign = Reign(7)
  for (year, share) in [(1506, 21), (1510, 71), (1515, 22)] {
    stay(edit reign, :crownbridge, year)
    expect share_like_queen(reign, :tinhollow) == share
  }

  reign = reign_of(7, homebody)
  expect (reign.tally().impostor, reign.tally().queen, reign.renown().total()) == (8, 1, 50)
  expect reign.forgers_at_large()
    == [:crownbridge, :saltmouth, :barleywick, :fleecing, :tinhollow, :high_cold]
}

test "a town that's claimed twice running has only one forger" {
  var reign = Reign(10)
  stay(edit reign, :crownbridge, 1511)
  expect reign.errands.get(:tinhollow) == :dispute
  stay(edit reign, :crownbridge, 1515)
  expect counts(reign.money, town: :tinhollow)[1] == 842
  stay(edit reign, :crownbridge, 1516)
  expect reign.errands.get(:tinhollow) == :dispute
  expect reign_of(10, homebody).forgers_at_large() == [:fleecing, :nunsford, :tinhollow, :ravenscar]
}

test "of the issues that are equally like a face, the oldest that's in the town is chosen" {
  var money = Coinage()
  for wear in [2, 6, 4] {
    money.strike(Face.even(wear))
    if wear != 4 { money.pass_year() }
  }

  // The second is in Saltmouth, and the third is still in the capital.
  expect money.issues.map(issue => issue.spread.at(:saltmouth) > 0) == [true, true, true, false]
  expect [Town.crownbridge, :saltmouth, :high_cold].map(
    town => most_like(money, town, Face.even(4)).number
  ) == [3, 1, 0]
}

// In 1508 she has just heard of Tinhollow's forger, in Tinhollow.
fn after_the_widow() -> Reign {
  Reign.replay(7, moves_to_tinhollow() + [Move.approach(:hoarder)])
}

fn copied(reign: Reign, town: Town) -> Int { most_like(reign.money, town, reign.impostor()).year }

test "the widow names the forger in her own town, who works on if he's left alone" {
  expect Reign.replay(7, moves_to_tinhollow()).known_forgers.is_empty()
  var reign = after_the_widow()
  expect reign.news() == :gossip(:tinhollow) and reign.renown().total() == 30
  stay(edit reign, :tinhollow, 1509)
  expect reign.known_forgers == Set.of([Town.tinhollow]) and reign.news() is none
  expect copied(reign, :tinhollow) == 1501
  stay(edit reign, :tinhollow, 1510)
  expect counts(reign.money, town: :tinhollow) == [255, 551, 77]
}

test "a forger turns to a younger penny only once it has reached his town" {
  var reign = after_the_widow()
  for (year, copy_of, goddesses) in [
    (1511, 1501, 0), (1512, 1501, 0), (1513, 1511, 22), (1514, 1511, 184),
  ] {
    stay(edit reign, :tinhollow, year, portrait: Face.even(0))
    expect copied(reign, :tinhollow) == copy_of
      and counts(reign.money, town: :tinhollow)[3] == goddesses
  }
}

test "of two forgers who are as near, she hears of the one whose town the assize hears first" {
  reign = Reign.replay(7, moves_to_fleecing() + [Move.approach(:earner)])
  expect reign.known_forgers == Set.of([Town.saltmouth]) and copied(reign, :saltmouth) == 1501
}

test "gossip goes by the number of roads, and passes over forgers that she knows of" {
  forgers = Set.of([Town.crownbridge, :eelmarsh, :high_cold])
  expect nearest_unknown(forgers, Set(), :tinhollow) == :high_cold
  expect nearest_unknown(forgers, Set.of([Town.high_cold]), :high_cold) == :eelmarsh
  expect nearest_unknown(forgers, forgers, :high_cold) is none
  expect nearest_unknown(Set(), Set(), :high_cold) is none
}

test "an arrest turns the town's copied pennies into those most like her" {
  var reign = after_the_widow()
  expect not reign.allows(:arrest(:earner))
  stay(edit reign, :tinhollow, 1509)
  make(edit reign, [:arrest(:earner)])
  expect reign.encounters.last()?.purse.coins.map(coin => coin.year) == [1501, 1501, 1506]
  expect reign.renown().total() == 50 and counts(reign.money, town: :tinhollow)[1] == 462
  expect reign.news() is some(:restrike(it)) and (it.from.year, it.to.year) == (1501, 1506)
  stay(edit reign, :tinhollow, 1510)
  expect counts(reign.money, town: :tinhollow) == [255, 35, 465] and reign.known_forgers.is_empty()
}

test "an arrest wins a claimed town's friendship, but doesn't answer Nan" {
  var reign = after_the_widow()
  stay(edit reign, :tinhollow, 1511)
  make(edit reign, [:arrest(:spender)])
  expect reign.renown().total() == 50 and reign.friends.has(:tinhollow)
  expect reign.errands.get(:tinhollow) == :dispute and not reign.allows(:approach(:spender))
  stay(edit reign, :fleecing, 1515)
  expect reign.friends.has(:tinhollow)
  stay(edit reign, :fleecing, 1516)
  expect not reign.friends.has(:tinhollow) and reign.deserters == [:tinhollow]
}

test "an arrest that's ignored costs her the town's friendship, and leaves the errand and the forger" {
  var reign = Reign.replay(7, moves_to_fleecing())
  stay(edit reign, :saltmouth, 1512)
  make(edit reign, [:arrest(:earner)])
  expect reign.news() is none and reign.renown().total() == 113
  stay(edit reign, :saltmouth, 1513)
  make(edit reign, [:approach(:earner)])
  expect reign.renown().total() == 123
    and reign.friends.has(:saltmouth)
    and reign.news() == :gossip(:tinhollow)
  stay(edit reign, :saltmouth, 1514)
  make(edit reign, [:arrest(:earner)])
  expect reign.renown().total() == 123 and not reign.friends.has(:saltmouth)
  expect reign.known_forgers == Set.of([Town.saltmouth, :tinhollow])
}

test "she can't arrest a forger whom she hasn't heard of" {
  var reign = Reign.replay(7, moves_to_tinhollow())
  before = copy reign
  reign.play(:arrest(each(Habit.spender, :earner, :hoarder)))
  expect reign == before
}

test "striking an issue again as itself changes nothing" {
  var money = Coinage()
  money.restrike(:high_cold, 0, 0)
  expect money == Coinage()
}

// The aim is about nine in ten for a hunter, and six or seven for a queen who ignores forgers. A
// player who can see into every purse does somewhat better than one who sees only the page.
test "hunting forgers makes an honest queen's crown much safer" {
  set_time_limit(2m)
  expect 160 <= crowns_kept(200, reign => fair_player(reign, true)) <= 180
  expect 130 <= crowns_kept(200, reign => fair_player(reign, false)) <= 150
  expect 170 <= crowns_kept(200, hunter) <= 190
  expect 140 <= crowns_kept(200, seeker) <= 160
}

test "a town that was cleared can get another forger, whom she has to hear of afresh" {
  // With seed 6 she catches Barleywick's forger in 1512, and Nan claims the town again in 1521.
  reign = reign_of(6, hunter)
  expect reign.arrests().any(it => it.purse.town == :barleywick and it.purse.year == 1512)
  expect reign.forgers_at_large().has(:barleywick)

  arrival = reign_of(6, hunter, until: it => it.own_coins().size == 4)
  expect arrival.fortune.errands(5)[Int(Town.barleywick)] == :dispute
  expect not arrival.known_forgers.has(:barleywick)
}
