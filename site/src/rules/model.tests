// A plain model of a whole reign, to set beside the real one. It has its own copy of every number
// and calls none of the rules, so that a slip in one of them can't be in both. It takes from the
// real reign only what chance decides: the faces, the fashions, the errands and the draws for
// purses.
import random
import ./encounter { Errand }
import ./face { Face, Feature }
import ./purse { Habit }
import ./realm { Town }
import ./reign { Move, Reign }

// The two ends of each road, by their places in `Town.all`, and its percentage of traffic.
const roads = [
  (0, 1, 24), (0, 2, 24), (0, 3, 24), (1, 3, 16), (3, 4, 16), (2, 4, 16), (2, 5, 16), (3, 6, 8),
  (4, 7, 8), (5, 7, 8), (6, 8, 8), (7, 8, 8),
]

type Model {
  portraits: List<Face> = [Face { hair: 11, eyes: 17, nose: 20, mouth: 12, chin: 9 }],
  // By issue, and then by town.
  pennies: List<List<Int>> = [List.filled(9, 300)],
  town: Int = 0,
  chest: Int? = none,
  taxes: Int? = none,
  errands: List<Errand?> = [],
  is_friend: [Bool; 9] = [false; 9],
  has_forger: [Bool; 9] = [false; 9],
  knows_forger: [Bool; 9] = [false; 9],
  gossip: Int? = none,
  has_just_caught_one: Bool = false,
  renown: Int = 0,
}

fn Model.strike(edit self, portrait: Face, truth: Face, fashion: Feature, errands: [Errand]) {
  @portraits.push(portrait)
  @pennies.push(List.filled(9, 0))
  @mint()
  @errands = errands.map(errand => some(errand))
  for feature in Feature.all {
    @renown += (truth.wear(feature) - portrait.wear(feature))
      * if feature == fashion { 2 } else { 1 }
  }
}

fn Model.mint(edit self) {
  var metal = 400
  for edit issue in @pennies {
    metal += issue[0] / 2
    issue[0] -= issue[0] / 2
  }

  @pennies[@pennies.size - 1][0] += metal
}

fn Model.can_ride_to(self, town: Int) -> Bool {
  town == @town or roads.any(((a, b, _)) => (a, b) == (town, @town) or (b, a) == (town, @town))
}

// The fewest notches by which a face differs from one of these issues.
fn Model.distance(self, issues: [Size], face: Face) -> Int {
  distances = issues.map(issue => {
    Feature.all.sum(feature => (@portraits[issue].wear(feature) - face.wear(feature)).abs())
  })

  distances.min() else panic("an empty purse")
}

// 1 for the queen, -1 for the impostor and 0 for neither.
fn Model.vote(self, purse: [Size], queen: Face, impostor: Face) -> Int {
  (@distance(purse, impostor) - @distance(purse, queen)).clamp(-1, 1)
}

fn Model.meet(edit self, year: Int, errand: Errand, purse: [Size], queen: Face, impostor: Face) {
  @errands[@town] = none
  if errand == :dispute {
    vote = @vote(purse, queen, impostor)
    if vote == 0 { return }
    @is_friend[@town] = vote == 1
    @renown += if vote == 1 { 20 } else { -10 }
  } else {
    is_known = @distance(purse, queen) <= 20
    @is_friend[@town] = is_known == (errand == :command)
    if @is_friend[@town] { @renown += 10 }
    if errand == :overhear and not is_known { @hear_gossip() }
    if errand == :command and is_known and @chest is none { @collect_taxes(year) }
  }
}

// She's paid in the newest penny, or in the one before if it's still on its way.
fn Model.collect_taxes(edit self, year: Int) {
  years_since_issue = (year - 1501) % 5
  years_on_the_way = [0, 1, 1, 1, 2, 2, 2, 3, 3][@town]
  @taxes = @portraits.size - if years_since_issue < years_on_the_way { 2 } else { 1 }
  @chest = @taxes
}

fn Model.arrest(edit self, purse: [Size], queen: Face) {
  @is_friend[@town] = @distance(purse, queen) <= 20
  if not @is_friend[@town] { return }
  @renown += 20
  (@has_forger[@town], @knows_forger[@town], @has_just_caught_one) = (false, false, true)
}

// She asks after forgers in her own town, and then one road further out each time.
fn Model.hear_gossip(edit self) {
  var reached: List<Int> = [@town]
  while @gossip is none {
    @gossip = reached.filter(town => @has_forger[town] and not @knows_forger[town]).min()
    if reached.size == 9 { break }
    for (a, b, _) in roads.filter(((a, b, _)) => reached.has(a) != reached.has(b)) {
      for town in [a, b] {
        if not reached.has(town) { reached.push(town) }
      }
    }
  }

  if @gossip is some(town) { @knows_forger[town] = true }
}

// The issue in a town that differs least from a face. A later one has to do better to count.
fn Model.likest(self, town: Int, face: Face) -> Size {
  var best: Size = 0, least = 101
  for issue, counts in @pennies {
    if counts[town] > 0 and @distance([issue], face) < least {
      (best, least) = (issue, @distance([issue], face))
    }
  }

  best
}

fn Model.end_year(edit self, year: Int, queen: Face, impostor: Face) {
  if @town == 0 { @chest = @portraits.size - 1 }
  (@gossip, @taxes) = (none, none)
  for town in 0..9 {
    copied = @likest(town, impostor)
    if @has_forger[town] { @pennies[copied][town] += 150 }
  }

  if replace(edit @has_just_caught_one, false) {
    (copied, truest) = (@likest(@town, impostor), @likest(@town, queen))
    melted = replace(edit @pennies[copied][@town], 0)
    @pennies[truest][@town] += melted
  }

  for edit issue in @pennies {
    last_year = copy issue
    for (a, b, traffic) in roads {
      net = last_year[a] * traffic / 100 - last_year[b] * traffic / 100
      issue[a] -= net
      issue[b] += net
    }
  }

  @mint()
  if year % 5 != 0 { return }
  for town in 0..9 {
    if @errands[town] == :dispute { @is_friend[town] = false }
    @errands[town] = none
  }
}

// The issues in someone's purse, which has to hold three pennies that the model has in that town.
fn Model.purse(self, reign: Reign, town: Town, habit: Habit) -> List<Size> {
  coins = reign.fortune.purse(reign.money, town, habit).coins
  expect coins.size == 3
  expect coins.all(coin => @pennies[coin.number][Int(town)] > 0)
  coins.map(coin => coin.number)
}

fn Model.expect_to_match(self, reign: Reign) {
  expect reign.money.issues.map(issue => issue.coin.portrait) == @portraits
  expect reign.money.issues.map(issue => Town.all.map(town => Int(issue.spread.at(town))))
    == @pennies
  expect Int(reign.town) == @town and reign.chest.map(number => Int(number)) == @chest
  expect Town.all.map(town => reign.errands.get(town)) == @errands
  expect Town.all.map(town => reign.friends.has(town)) == @is_friend
  expect Town.all.map(town => reign.known_forgers.has(town)) == @knows_forger
  news = reign.news()
  expect (if news is some(:gossip(town)) { some(Int(town)) } else { none }) == @gossip
  expect (if news is some(:taxes(coin)) { some(Int(coin.number)) } else { none }) == @taxes
  expect (news is some(:restrike(_))) == @has_just_caught_one
  expect reign.renown().total() == @renown
}

// A real reign, and the moves that were made in it.
type Recording { reign: Reign, moves: List<Move> = [] }

fn Recording.play(edit self, move: Move) {
  expect @reign.allows(move)
  @reign.play(move)
  @moves.push(move)
}

test "a queen who chooses at random has the reign that the model gives her" (
  seed: u32,
  whims: u32,
) {
  var rng = random.new(whims), model = Model {}, real = Recording { reign: Reign(seed) }
  fortune = copy real.reign.fortune
  for year in 1501..=1530 {
    (queen, impostor) = (fortune.queen_in(year), fortune.impostor_in(year))
    if year % 5 == 1 {
      // Most portraits are younger than she is, with one feature set anyhow.
      portrait = fortune.queen_in(rng.between(1501, year))
        .retouched(Feature.all[rng.below(5)], rng.below(21))
      issue = model.portraits.size
      model.strike(portrait, queen, fortune.fashion(issue), fortune.errands(issue))
      for town, errand in fortune.errands(issue + 1) {
        if errand == :dispute and year is 1506 | 1511 | 1516 | 1521 {
          model.has_forger[town] = true
        }
      }

      real.play(:strike(portrait))
    }

    choices = Town.all.filter(town => model.can_ride_to(Int(town)))
    expect Town.all.filter(town => real.reign.allows(:travel(town))) == choices
    town = choices[rng.below(choices.size)]
    model.town = Int(town)
    real.play(:travel(town))

    habit = Habit.all[rng.below(3)]
    var purse = model.purse(real.reign, town, habit)

    // She's slow to scatter, so that the chest is often carried past a new issue.
    if model.chest is some(issue) and rng.chance(0.25) {
      model.pennies[issue][model.town] += 600
      model.chest = none
      real.play(:scatter)
      for place, offered in model.purse(real.reign, town, habit) {
        if offered == issue { purse[place] = offered }
      }
    }

    expect real.reign.allows(:arrest(habit)) == model.knows_forger[model.town]
    if model.knows_forger[model.town] and rng.chance(0.6) {
      expect real.reign.meeting(town, :arrest, habit).purse.coins.map(coin => coin.number) == purse
      model.arrest(purse, queen)
      real.play(:arrest(habit))
    } else if model.errands[model.town] is some(errand) {
      expect real.reign.meeting(town, errand, habit).purse.coins.map(coin => coin.number) == purse
      model.meet(year, errand, purse, queen, impostor)
      real.play(:approach(habit))
    }

    model.expect_to_match(real.reign)
    model.end_year(year, queen, impostor)
    real.play(:ride_on)
    model.expect_to_match(real.reign)
  }

  (queen, impostor) = (fortune.queen_in(1531), fortune.impostor_in(1531))
  var votes = List<Int>()
  for town in Town.all {
    on_offer = Habit.all
      .map(habit => model.vote(model.purse(real.reign, town, habit), queen, impostor))
      .sorted()
    votes.push(if model.is_friend[Int(town)] { on_offer[2] } else { on_offer[0] })
    real.play(:call_witness)
    expect real.reign.tally().queen == votes.count(vote => vote == 1)
    expect real.reign.tally().impostor == votes.count(vote => vote == -1)
  }

  model.expect_to_match(real.reign)
  if votes.sum() >= 0 { model.renown += 100 }
  real.play(:hear_verdict)
  model.expect_to_match(real.reign)
  expect real.reign.forgers_at_large() == Town.all.filter(town => model.has_forger[Int(town)])
  expect Reign.replay(seed, real.moves) == real.reign
}
