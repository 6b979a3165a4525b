// A whole reign, and the moves that play it. Each year the queen goes to a town, meets someone
// there and rides on. Every fifth year begins at the mint.
//
// This file has the state, what's always true of it, and the order of a year. Each of its parts has
// the code for one subject, followed by that subject's rules.
import json { Json }
import ./assize { Tally, choose_witness, crown_renown, suits_the_caller, tally, vote }
import ./calendar { Year, assize_year, coronation, issue_count, years_per_issue }
import ./coinage { Coin, Coinage }
import ./court
import ./encounter { Encounter, Errand, Purpose }
import ./face { Face, likeness }
import ./forgery { after_forging, forged_each_year, most_like, nearest_unknown }
import ./fortune { Fortune, impostors_debut }
import ./purse { Habit, Purse }
import ./realm { Town, are_neighbors, capital, town_count, towns_are_listed_in_order }

part reign/chest, reign/forgers, reign/meetings, reign/renown, reign/witnesses

pub type Stage = minting | on_the_road | in_town | met | at_assize | ended

pub type Move =
  | strike(Face)
  | travel(Town)
  | scatter
  | approach(Habit)
  | arrest(Habit)
  | ride_on
  | call_witness
  | hear_verdict

pub Move is Json

pub type Reign {
  pub readonly fortune: Fortune,
  pub readonly money: Coinage = Coinage(),
  pub readonly stage: Stage = :minting,
  pub readonly town: Town = capital,
  // The number of the issue that fills the queen's chest, unless it's empty.
  pub readonly chest: Size? = none,
  // This lasts until the end of the year, since people keep what was already in their purses.
  scattering: Scattering? = none,
  // What each town still needs of her before the next issue.
  pub readonly errands: Map<Town, Errand> = Map(),
  pub readonly friends: Set<Town> = Set(),
  // The friends that were lost at the latest issue, because the impostor went unanswered there.
  pub readonly deserters: List<Town> = [],
  // The towns that have a forger. It's private, so that no screen can give one away.
  forgers: Set<Town> = Set(),
  pub readonly known_forgers: Set<Town> = Set(),
  pub readonly encounters: List<Encounter> = [],
  // What the last of those brought. Each meeting replaces it, so read it by `news`.
  last_news: News? = none,
  pub readonly witnesses: List<Encounter> = [],
}
  // Nobody is heard before the assize, and the verdict waits for every town.
  claim match @stage {
    :at_assize => @witnesses.size <= town_count
    :ended => @witnesses.size == town_count
    else => @witnesses.is_empty()
  }
  // Each town is heard once, in order, by one of its own people, who judges the two faces of that
  // year. A friend of the queen sends whoever suits her best, and any other whoever suits her
  // worst.
  claim every place, witness in @witnesses {
    town = witness.purse.town
    Int(town) == place
      and witness == Encounter {
        purpose: :dispute,
        habit: witness.habit,
        purse: @fortune.purse(@money, town, witness.habit),
        queen: @fortune.queen_in(assize_year),
        impostor: @fortune.impostor_in(assize_year),
      }
      and every habit: Habit {
        other = Encounter { ..witness, purse: @fortune.purse(@money, town, habit) }
        suits_the_caller(witness, other, @friends.has(town))
      }
  }
  // The assize is held in 1531 and no sooner, and the reign goes no further.
  claim 1501 <= @money.year <= 1531 and (@money.year == 1531) == (@stage is :at_assize | :ended)
  // She strikes one penny every fifth year, before she rides out, and none at any other time.
  claim if @stage is :minting | :at_assize | :ended {
    @money.year == sitting(@money.issues.size)
  } else {
    sitting(@money.issues.size - 1) <= @money.year < sitting(@money.issues.size)
  }
  claim every number in 1..@money.issues.size { @money.issues[number].coin.year == sitting(number) }
  // The realm gains new metal at each issue and in each year. In a year it also gains at most one
  // chestful, and one forger's work in each town.
  claim @money.total()
    <= town_count * coinage.inheritance_per_town
      + coinage.new_metal * (@money.issues.size - 1)
      + (coinage.new_metal + chest_size + town_count * forged_each_year)
        * (@money.year - coronation)
      + (if @scattering is none { 0 } else { chest_size })
  // No errand is left over at the mint or the assize, and the impostor claims no town before 1511.
  claim if @stage is :minting | :at_assize | :ended { @errands.is_empty() }
  claim every _, errand in @errands { errand != :dispute or @money.year >= 1511 }
  // What she has heard of forgers is true.
  claim every town: Town {
    if @known_forgers.has(town) { @forgers.has(town) }
  }
  claim if @stage == :met and @last_news is some(:gossip(town)) { @known_forgers.has(town) }
  // A restriking turns the town's issue that's most like the impostor into the one most like her.
  claim if @stage == :met and @last_news is some(:restrike(it)) {
    it.from == most_like(@money, @town, @fortune.impostor_in(@money.year))
      and it.to == most_like(@money, @town, @fortune.queen_in(@money.year))
  }
  // The chest goes by road like any other penny. Until she has made the year's journey, it's a road
  // short of where it could be.
  claim if @chest is some(number) {
    number < @money.issues.size
      and @money.issues[number].coin.can_reach(@town, @money.year - journeys_left(@stage))
  }
  // Taxes follow an order that was obeyed, and stay in the chest for the rest of that year.
  claim if @stage == :met and @last_news is some(:taxes(coin)) {
    @chest == coin.number
      and @money.issues[coin.number].coin == coin
      and @encounters.last() is some(met)
      and met.purpose == :command
      and met.outcome() == :won
  }
  claim if @scattering is some(it) {
    @stage is :in_town | :met
      and (@chest is none or (@stage == :met and @last_news is some(:taxes(_))))
      and @money.year == it.before.year
      and @money.coins() == it.before.coins()
      and @money.follows_an_addition(it.before, it.number, @town, chest_size)
  }

// The year in which she sits for an issue.
spec fn sitting(number: Int) -> Int { 1501 + 5 * (number - 1) }

spec fn journeys_left(stage: Stage) -> Int {
  if stage is :in_town | :met { 0 } else { 1 }
}

pub fn Reign.new(seed: u32) -> Reign {
  claim result.fortune == Fortune(seed) and result.stage == :minting and result.town == capital
  claim result.chest is none and result.money == Coinage()
  claim result.friends.is_empty() and result.encounters.is_empty()
  claim result.forgers.is_empty() and result.known_forgers.is_empty()

  Reign { fortune: Fortune(seed) }
}

pub fn Reign.replay(seed: u32, moves: [Move]) -> Reign {
  var reign = Reign(seed)
  for move in moves { reign.play(move) }
  reign
}

pub fn Reign.year(self) -> Year { @money.year }

pub fn Reign.queen(self) -> Face {
  claim @fortune.queen.shows(result, @money.year)

  @fortune.queen_in(@year())
}

pub fn Reign.impostor(self) -> Face {
  claim @fortune.impostor.shows(result, @money.year)

  @fortune.impostor_in(@year())
}

pub fn Reign.is_impostor_abroad(self) -> Bool {
  claim result == (@money.year >= 1511)

  @year() >= coronation + (impostors_debut - 1) * years_per_issue
}

// The queen's own pennies, without her mother's.
pub fn Reign.own_coins(self) -> List<Coin> {
  claim result.size == @money.issues.size - 1
  claim every coin in result { coronation <= coin.year <= assize_year }

  @money.issues[1..].map(issue => issue.coin)
}

pub fn Reign.allows(self, move: Move) -> Bool {
  match move {
    :strike(_) => @stage == :minting
    :travel(town) => @stage == :on_the_road and (town == @town or are_neighbors(@town, town))
    :scatter => @stage == :in_town and @chest is not none
    :approach(_) => @stage == :in_town and @errands.has(@town)
    :arrest(_) => @stage == :in_town and @known_forgers.has(@town)
    :ride_on => @stage == :met or (@stage == :in_town and not @errands.has(@town))
    :call_witness => @stage == :at_assize and @witnesses.size < town_count
    :hear_verdict => @stage == :at_assize and @witnesses.size == town_count
  }
}

// The rules never leave her stuck, and never close a road to her.
pub proof fn there_is_always_a_move(reign: Reign, portrait: Face, town: Town, habit: Habit) {
  claim match reign.stage {
    :minting => reign.allows(:strike(portrait))
    :on_the_road =>
      reign.allows(:travel(town)) == (town == reign.town or are_neighbors(reign.town, town))
    :in_town => reign.allows(:approach(habit)) == reign.errands.has(reign.town)
      and reign.allows(:ride_on) != reign.errands.has(reign.town)
      and reign.allows(:arrest(habit)) == reign.known_forgers.has(reign.town)
      and reign.allows(:scatter) == (reign.chest is not none)
    :met => reign.allows(:ride_on)
    :at_assize => reign.allows(:call_witness) != reign.allows(:hear_verdict)
    :ended => every move: Move { not reign.allows(move) }
  }
}

pub fn Reign.play(edit self, move: Move) {
  claim if (old self).allows(move) {
    @follows_from(old self, move)
  } else {
    identical(self, old self)
  }

  if not @allows(move) { return }
  match move {
    :strike(portrait) => @strike(portrait)
    :travel(town) => (@town, @stage) = (town, :in_town)
    :scatter => @scatter()
    :approach(habit) => @approach(habit)
    :arrest(habit) => @arrest(habit)
    :ride_on => @end_year()
    :call_witness => @witnesses.push(@witness_from(Town.all[@witnesses.size]))
    :hear_verdict => @stage = :ended
  }
}

fn Reign.strike(edit self, portrait: Face) {
  proved require @allows(:strike(portrait))
  claim @follows_from(old self, :strike(portrait))

  @money.strike(portrait)

  // The older issues keep their years.
  prove every number in 0..old @money.issues.size {
    @money.issues[number].coin == (old @money).issues[number].coin
  }

  @stage = :on_the_road
  @deal_errands()
  @settle_forgers()
}

fn Reign.end_year(edit self) {
  proved require @allows(:ride_on)
  claim @follows_from(old self, :ride_on)

  @money = @money_before_trade()
  if @town == capital { @chest = @money.issues.size - 1 }
  @scattering = none
  @money.pass_year()
  @stage = :on_the_road
  if (@money.year - coronation) % years_per_issue != 0 { return }

  untried = replace(edit @errands, Map())
  @stage = if @money.year == assize_year { :at_assize } else { :minting }
  @lose_deserters(untried)
}

// Every rule that an allowed move keeps, grouped by the file that states it. The function for each
// move claims this too, since the proof is too large to make in `play` all at once.
spec fn Reign.follows_from(self, before: Reign, move: Move) -> Bool {
  // No move deals her a new fortune, so none changes how anyone ages.
  identical(@fortune, before.fortune)
    // This file
    and @follows_the_calendar(before, move)
    and @follows_the_roads(before, move)
    and @bears_her_portraits(before, move)
    and @accounts_for_every_penny(before, move)
    // reign/meetings.stet
    and @meets_whom_she_chose(before, move)
    and @leaves_purses_alone(before, move)
    and @tries_each_errand_once(before, move)
    and @wins_and_loses_friends(before, move)
    // reign/chest.stet
    and @fills_and_empties_the_chest(before, move)
    and @pays_taxes(before, move)
    and @swaps_only_scattered_pennies(before, move)
    // reign/forgers.stet
    and @settles_and_catches_forgers(before, move)
    and @stops_forgers_only_by_arrest(before, move)
    and @learns_of_forgers_by_gossip(before, move)
    // reign/witnesses.stet
    and @keeps_testimony(before, move)
}

// A year has one journey and at most one meeting, in that order, and ends when she rides on.
spec fn Reign.follows_the_calendar(self, before: Reign, move: Move) -> Bool {
  is_in_order = match move {
    :strike(_) => before.stage == :minting and @stage == :on_the_road
    :travel(_) => before.stage == :on_the_road and @stage == :in_town
    :scatter => before.stage == :in_town and @stage == :in_town
    :approach(_) | :arrest(_) => before.stage == :in_town and @stage == :met
    :ride_on => before.stage is :in_town | :met and @stage is :on_the_road | :minting | :at_assize
    :call_witness => before.stage == :at_assize and @stage == :at_assize
    :hear_verdict => before.stage == :at_assize and @stage == :ended
  }

  is_in_order and @money.year == before.money.year + (if move == :ride_on { 1 } else { 0 })
}

// She goes where she was sent, and only along a road.
spec fn Reign.follows_the_roads(self, before: Reign, move: Move) -> Bool {
  @town == (if move is :travel(town) { town } else { before.town })
    and (@town == before.town or are_neighbors(before.town, @town))
}

// A new penny bears the very portrait that she approved, and no penny is ever redrawn.
spec fn Reign.bears_her_portraits(self, before: Reign, move: Move) -> Bool {
  if move is :strike(portrait) {
    @money.coins()
      == before.money.coins()
        + [Coin { number: before.money.issues.size, year: before.money.year, portrait }]
  } else {
    @money.coins() == before.money.coins()
  }
}

// Only the mint, trade, the chest and the forgers move pennies. What she scatters is the issue that
// she carried, and it lands in the town where she is.
spec fn Reign.accounts_for_every_penny(self, before: Reign, move: Move) -> Bool {
  match move {
    :strike(_) => @money.follows_a_strike(before.money)
    :ride_on => @money.follows_a_year(before.money_before_trade())
    :scatter => before.chest is some(number)
      and @money.follows_an_addition(before.money, number, @town, chest_size)
    else => identical(@money, before.money)
  }
}
