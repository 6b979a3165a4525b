// A whole reign, and the moves that play it. Each year the queen goes to a town, meets someone
// there and rides on. Every fifth year begins at the mint.
import json { Json }
import ./assize { Tally, choose_witness, crown_renown, suits_the_caller, tally, vote }
import ./calendar { Year, assize_year, coronation, issue_count, years_per_issue }
import ./coinage { Coin, Coinage }
import ./court
import ./encounter { Encounter, Errand, Purpose }
import ./face { Face, likeness }
import ./forgery { after_forging, forged_each_year, most_like, nearest_unknown }
import ./fortune { Fortune, impostors_debut }
import ./purse { Habit, Purse }
import ./realm { Town, are_neighbors, capital, town_count }

pub const chest_size = 600

pub type Stage = minting | on_the_road | in_town | met | at_assize | ended

pub type Move =
  | strike(Face)
  | travel(Town)
  | scatter
  | approach(Habit)
  | arrest(Habit)
  | ride_on
  | call_witness
  | hear_verdict

pub Move is Json

// The issue that the queen has scattered, and the money as it was just before.
data Scattering { number: Size, before: Coinage }

// What an arrest does to a town's money at the year's end.
pub data Restrike { from: Coin, to: Coin }

// What a meeting can bring her besides renown and friendship: the penny that she's paid in, the
// town of a forger, or the restriking that follows his arrest.
pub type News = taxes(Coin) | gossip(Town) | restrike(Restrike)

pub type Reign {
  pub readonly fortune: Fortune,
  pub readonly money: Coinage = Coinage(),
  pub readonly stage: Stage = :minting,
  pub readonly town: Town = capital,
  // The number of the issue that fills the queen's chest, unless it's empty.
  pub readonly chest: Size? = none,
  // This lasts until the end of the year, since people keep what was already in their purses.
  scattering: Scattering? = none,
  // What each town still needs of her before the next issue.
  pub readonly errands: Map<Town, Errand> = Map(),
  pub readonly friends: Set<Town> = Set(),
  // The friends that were lost at the latest issue, because the impostor went unanswered there.
  pub readonly deserters: List<Town> = [],
  // The towns that have a forger. It's private, so that no screen can give one away.
  forgers: Set<Town> = Set(),
  pub readonly known_forgers: Set<Town> = Set(),
  pub readonly encounters: List<Encounter> = [],
  // What the last of those brought. Each meeting replaces it, so read it by `news`.
  last_news: News? = none,
  pub readonly witnesses: List<Encounter> = [],
}
  // Nobody is heard before the assize, and the verdict waits for every town.
  claim match @stage {
    :at_assize => @witnesses.size <= town_count
    :ended => @witnesses.size == town_count
    else => @witnesses.is_empty()
  }
  // Each town is heard once, in order, by one of its own people, who judges the two faces of that
  // year. A friend of the queen sends whoever suits her best, and any other whoever suits her
  // worst.
  claim every place, witness in @witnesses {
    town = witness.purse.town
    Int(town) == place
      and witness == Encounter {
        purpose: :dispute,
        habit: witness.habit,
        purse: @fortune.purse(@money, town, witness.habit),
        queen: @fortune.queen_in(assize_year),
        impostor: @fortune.impostor_in(assize_year),
      }
      and every habit: Habit {
        other = Encounter { ..witness, purse: @fortune.purse(@money, town, habit) }
        suits_the_caller(witness, other, @friends.has(town))
      }
  }
  // The assize is held in 1531 and no sooner, and the reign goes no further.
  claim 1501 <= @money.year <= 1531 and (@money.year == 1531) == (@stage is :at_assize | :ended)
  // She strikes one penny every fifth year, before she rides out, and none at any other time.
  claim if @stage is :minting | :at_assize | :ended {
    @money.year == sitting(@money.issues.size)
  } else {
    sitting(@money.issues.size - 1) <= @money.year < sitting(@money.issues.size)
  }
  claim every number in 1..@money.issues.size { @money.issues[number].coin.year == sitting(number) }
  // The realm gains new metal at each issue and in each year. In a year it also gains at most one
  // chestful, and one forger's work in each town.
  claim @money.total()
    <= town_count * coinage.inheritance_per_town
      + coinage.new_metal * (@money.issues.size - 1)
      + (coinage.new_metal + chest_size + town_count * forged_each_year)
        * (@money.year - coronation)
      + (if @scattering is none { 0 } else { chest_size })
  // No errand is left over at the mint or the assize, and the impostor claims no town before 1511.
  claim if @stage is :minting | :at_assize | :ended { @errands.is_empty() }
  claim every _, errand in @errands { errand != :dispute or @money.year >= 1511 }
  // What she has heard of forgers is true.
  claim every town: Town {
    if @known_forgers.has(town) { @forgers.has(town) }
  }
  claim if @stage == :met and @last_news is some(:gossip(town)) { @known_forgers.has(town) }
  // A restriking turns the town's issue that's most like the impostor into the one most like her.
  claim if @stage == :met and @last_news is some(:restrike(it)) {
    it.from == most_like(@money, @town, @fortune.impostor_in(@money.year))
      and it.to == most_like(@money, @town, @fortune.queen_in(@money.year))
  }
  // The chest goes by road like any other penny. Until she has made the year's journey, it's a road
  // short of where it could be.
  claim if @chest is some(number) {
    number < @money.issues.size
      and @money.issues[number].coin.can_reach(@town, @money.year - journeys_left(@stage))
  }
  // Taxes follow an order that was obeyed, and stay in the chest for the rest of that year.
  claim if @stage == :met and @last_news is some(:taxes(coin)) {
    @chest == coin.number
      and @money.issues[coin.number].coin == coin
      and @encounters.last() is some(met)
      and met.purpose == :command
      and met.outcome() == :won
  }
  claim if @scattering is some(it) {
    @stage is :in_town | :met
      and (@chest is none or (@stage == :met and @last_news is some(:taxes(_))))
      and @money.year == it.before.year
      and @money.coins() == it.before.coins()
      and @money.follows_an_addition(it.before, it.number, @town, chest_size)
  }

// The year in which she sits for an issue.
spec fn sitting(number: Int) -> Int { 1501 + 5 * (number - 1) }

spec fn journeys_left(stage: Stage) -> Int {
  if stage is :in_town | :met { 0 } else { 1 }
}

pub fn Reign.new(seed: u32) -> Reign {
  claim result.fortune == Fortune(seed) and result.stage == :minting and result.town == capital
  claim result.chest is none and result.money == Coinage()
  claim result.friends.is_empty() and result.encounters.is_empty()
  claim result.forgers.is_empty() and result.known_forgers.is_empty()

  Reign { fortune: Fortune(seed) }
}

pub fn Reign.replay(seed: u32, moves: [Move]) -> Reign {
  var reign = Reign(seed)
  for move in moves { reign.play(move) }
  reign
}

pub fn Reign.year(self) -> Year { @money.year }

pub fn Reign.queen(self) -> Face {
  claim @fortune.queen.shows(result, @money.year)

  @fortune.queen_in(@year())
}

pub fn Reign.impostor(self) -> Face {
  claim @fortune.impostor.shows(result, @money.year)

  @fortune.impostor_in(@year())
}

pub fn Reign.is_impostor_abroad(self) -> Bool {
  claim result == (@money.year >= 1511)

  @year() >= coronation + (impostors_debut - 1) * years_per_issue
}

// What this person has in their purse now.
fn Reign.purse(self, town: Town, habit: Habit) -> Purse {
  claim never panics
  claim result.town == town and result.year == @money.year
  claim match @scattering {
    none => result == @fortune.purse(@money, town, habit)
    some(it) => result.gains_only(it.number, @fortune.purse(it.before, town, habit))
  }

  claim every coin in result.coins {
    @money.issues.any(issue => issue.coin == coin and issue.spread.at(town) > 0)
  }

  drawn = @fortune.purse(@money, town, habit)
  scattering = @scattering else return drawn
  @fortune.purse(scattering.before, town, habit).after_scattering(scattering.number, drawn)
}

// What would come of approaching this person now.
pub fn Reign.meeting(self, town: Town, purpose: Purpose, habit: Habit) -> Encounter {
  claim never panics
  claim result.purse.town == town and result.purse.year == @money.year
  claim result.queen == @queen() and result.impostor == @impostor() and result.purpose == purpose
  claim result.habit == habit and result.purse == @purse(town, habit)

  purse = @purse(town, habit)
  Encounter { purpose, habit, purse, queen: @queen(), impostor: @impostor() }
}

// Whether this person, in the town where she is, has a penny that passes for her today.
spec fn Reign.is_known_to(self, habit: Habit) -> Bool {
  any coin in @purse(@town, habit).coins { likeness(coin.portrait, @queen()) >= 80 }
}

pub fn Reign.allows(self, move: Move) -> Bool {
  match move {
    :strike(_) => @stage == :minting
    :travel(town) => @stage == :on_the_road and (town == @town or are_neighbors(@town, town))
    :scatter => @stage == :in_town and @chest is not none
    :approach(_) => @stage == :in_town and @errands.has(@town)
    :arrest(_) => @stage == :in_town and @known_forgers.has(@town)
    :ride_on => @stage == :met or (@stage == :in_town and not @errands.has(@town))
    :call_witness => @stage == :at_assize and @witnesses.size < town_count
    :hear_verdict => @stage == :at_assize and @witnesses.size == town_count
  }
}

// The rules never leave her stuck, and never close a road to her.
pub proof fn there_is_always_a_move(reign: Reign, portrait: Face, town: Town, habit: Habit) {
  claim match reign.stage {
    :minting => reign.allows(:strike(portrait))
    :on_the_road =>
      reign.allows(:travel(town)) == (town == reign.town or are_neighbors(reign.town, town))
    :in_town => reign.allows(:approach(habit)) == reign.errands.has(reign.town)
      and reign.allows(:ride_on) != reign.errands.has(reign.town)
      and reign.allows(:arrest(habit)) == reign.known_forgers.has(reign.town)
      and reign.allows(:scatter) == (reign.chest is not none)
    :met => reign.allows(:ride_on)
    :at_assize => reign.allows(:call_witness) != reign.allows(:hear_verdict)
    :ended => every move: Move { not reign.allows(move) }
  }
}

pub fn Reign.play(edit self, move: Move) {
  spec before = old self
  spec is_played = before.allows(move)
  claim if not is_played { identical(self, before) }

  // No move deals her a new fortune, so none changes how anyone ages.
  claim identical(@fortune, before.fortune)

  // A year has one journey and at most one meeting, in that order, and ends when she rides on.
  claim @money.year == before.money.year + (if is_played and move == :ride_on { 1 } else { 0 })
  claim if is_played {
    match move {
      :strike(_) => before.stage == :minting and @stage == :on_the_road
      :travel(_) => before.stage == :on_the_road and @stage == :in_town
      :scatter => before.stage == :in_town and @stage == :in_town
      :approach(_) | :arrest(_) => before.stage == :in_town and @stage == :met
      :ride_on => before.stage is :in_town | :met and @stage is :on_the_road | :minting | :at_assize
      :call_witness => before.stage == :at_assize and @stage == :at_assize
      :hear_verdict => before.stage == :at_assize and @stage == :ended
    }
  }

  // She goes where she was sent, and only along a road.
  claim @town == (if is_played and move is :travel(town) { town } else { before.town })
  claim @town == before.town or are_neighbors(before.town, @town)

  // A new penny bears the very portrait that she approved, and no penny is ever redrawn.
  claim if is_played and move is :strike(portrait) {
    @money.coins()
      == before.money.coins()
        + [Coin { number: before.money.issues.size, year: before.money.year, portrait }]
  } else {
    @money.coins() == before.money.coins()
  }

  // Only the mint, trade, the chest and the forgers move pennies. What she scatters is the issue
  // that she carried, and it lands in the town where she is.
  claim if is_played {
    match move {
      :strike(_) => @money.follows_a_strike(before.money)
      :ride_on => @money.follows_a_year(before.money_before_trade())
      :scatter => before.chest is some(number)
        and @money.follows_an_addition(before.money, number, @town, chest_size)
      else => identical(@money, before.money)
    }
  }

  // Nobody is handed any penny but the chest's by a scattering, or loses one except for that.
  claim if is_played and move == :scatter and before.chest is some(number) {
    every habit: Habit {
      if before.purse(@town, habit) returns held and @purse(@town, habit) returns holds {
        holds.gains_only(number, held)
      }
    }
  }

  // A town pays exactly when it obeys her order and her chest is empty. It pays in the newest penny
  // that could have reached it.
  spec is_paid = is_played
    and move is :approach(habit)
    and before.errands.get(before.town) == :command
    and before.is_known_to(habit)
    and before.chest is none
  claim if is_played {
    if is_paid {
      @news() == :taxes(before.money.newest_in_reach(@town))
    } else {
      @news() is not some(:taxes(_))
    }
  }

  // No meeting costs her the pennies that she carried, or changes one in any town or purse.
  claim if move is :approach(_) | :arrest(_) {
    (before.chest is none or @chest == before.chest) and identical(@money, before.money)
  }

  claim if move is :approach(_) | :arrest(_) {
    every town: Town {
      every habit: Habit { @purse(town, habit) == before.purse(town, habit) }
    }
  }

  // A year in the capital fills the chest with the newest penny, whatever it held. Taxes fill it
  // too, scattering empties it, and nothing else touches it.
  claim if is_played {
    match move {
      :ride_on if @town == capital => @chest == before.money.issues.size - 1
      :scatter => @chest is none
      else =>
        @chest == (if @news() is some(:taxes(coin)) { some(coin.number) } else { before.chest })
    }
  }

  // The one she approaches is the person on offer, about that town's errand or the arrest. Nothing
  // else adds to her encounters, or changes an earlier one.
  claim if is_played and move is :approach(habit) {
    before.errands.get(@town) is some(errand)
      and @encounters == before.encounters + [before.meeting(@town, errand, habit)]
  } else if is_played and move is :arrest(habit) {
    @encounters == before.encounters + [before.meeting(@town, :arrest, habit)]
  } else {
    @encounters == before.encounters
  }

  // Each issue gives every town one errand, which lasts until she tries it or the next is due.
  claim every town: Town {
    if is_played and move is :strike(_) {
      @errands.get(town) == @fortune.errands(before.money.issues.size)[Int(town)]
    } else if @stage is :minting | :at_assize
        or (is_played and move is :approach(_) and town == @town) {
      not @errands.has(town)
    } else {
      @errands.get(town) == before.errands.get(town)
    }
  }

  // Success makes a friend and failure loses one. So does leaving the impostor unanswered until the
  // next issue or the assize, and nothing else does.
  claim every town: Town {
    was_friend = before.friends.has(town)
    if is_played and move is :approach(_) | :arrest(_) and town == @town {
      outcome = @encounters[@encounters.size - 1].outcome()
      @friends.has(town) == (outcome == :won or (outcome == :drawn and was_friend))
    } else if is_played and move == :ride_on and @stage != :on_the_road {
      deserts = was_friend and before.errands.get(town) == :dispute
      @friends.has(town) == (was_friend and not deserts) and @deserters.has(town) == deserts
    } else {
      @friends.has(town) == was_friend and @deserters.has(town) == before.deserters.has(town)
    }
  }

  // With each penny from 1506 to 1521, a forger settles wherever the impostor's next claims will
  // be. None comes at any other time. An arrest removes one, and brings a restriking, exactly when
  // she's recognized.
  spec catches_one = is_played and move is :arrest(habit) and before.is_known_to(habit)
  claim if is_played { (@news() is some(:restrike(_))) == catches_one }
  claim every town: Town {
    settles = is_played
      and move is :strike(_)
      and 1506 <= @money.year <= 1521
      and @fortune.errands(before.money.issues.size + 1)[Int(town)] == :dispute
    is_caught = catches_one and town == @town
    @forgers.has(town) == ((before.forgers.has(town) or settles) and not is_caught)
  }

  // No forger is stopped unless she had heard of him, and someone in his town has just known her.
  claim every town: Town {
    if before.forgers.has(town) and not @forgers.has(town) {
      before.known_forgers.has(town)
        and before.town == town
        and move is :arrest(habit)
        and before.is_known_to(habit)
    }
  }

  // Each truth that she overhears names the nearest forger that she didn't know of, if there is
  // one. She learns of them in no other way, and knows of each until he's caught.
  spec hears_a_truth = move is :approach(habit)
    and before.errands.get(before.town) == :overhear
    and not before.is_known_to(habit)
  claim if is_played {
    if hears_a_truth
        and nearest_unknown(before.forgers, before.known_forgers, @town) is some(town) {
      @news() == :gossip(town)
    } else {
      @news() is not some(:gossip(_))
    }
  }

  claim every town: Town {
    @known_forgers.has(town)
      == (@forgers.has(town) and (before.known_forgers.has(town) or @news() == :gossip(town)))
  }

  // Testimony stands once it's given.
  claim @witnesses.size
    == before.witnesses.size + (if is_played and move == :call_witness { 1 } else { 0 })
  claim @witnesses[..before.witnesses.size] == before.witnesses

  if not @allows(move) { return }
  match move {
    :strike(portrait) => @strike(portrait)
    :travel(town) => (@town, @stage) = (town, :in_town)
    :scatter => @scatter()
    :approach(habit) => @approach(habit)
    :arrest(habit) => @arrest(habit)
    :ride_on => @end_year()
    :call_witness => @witnesses.push(@witness_from(Town.all[@witnesses.size]))
    :hear_verdict => @stage = :ended
  }
}

fn Reign.strike(edit self, portrait: Face) {
  proved require @stage == :minting

  @money.strike(portrait)

  // The older issues keep their years.
  prove every number in 0..old @money.issues.size {
    @money.issues[number].coin == (old @money).issues[number].coin
  }

  errands = @fortune.errands(@money.newest().number)
  @errands = Map.of(Town.all, town => (town, errands[Int(town)]))
  prove every town: Town {
    Town.all[Int(town)] == town and @errands.get(town) == errands[Int(town)]
  }

  if @money.newest().number < issue_count {
    next_errands = @fortune.errands(@money.newest().number + 1)
    @forgers =
      Set.of(Town.all.filter(town => @forgers.has(town) or next_errands[Int(town)] == :dispute))
    prove every town: Town {
      Town.all[Int(town)] == town
        and @forgers.has(town) == ((old @forgers).has(town) or next_errands[Int(town)] == :dispute)
    }
  }

  @stage = :on_the_road
}

fn Reign.scatter(edit self) {
  proved require @allows(:scatter)

  number = @chest else panic("the chest is empty")
  @scattering = Scattering { number, before: @money }
  @money.add_pennies(number, @town, chest_size)
  @chest = none
}

fn Reign.approach(edit self, habit: Habit) {
  proved require @allows(:approach(habit))

  errand = @errands.swap_remove(@town) else panic("the town has no errand")
  @meet(errand, habit)
  prove @just_won(:command) == (errand == :command and (old self).is_known_to(habit))
  if @just_won(:overhear) { @hear_gossip() }
  if @just_won(:command) and @chest is none { @collect_taxes() }
}

fn Reign.hear_gossip(edit self) {
  proved require @just_won(:overhear) and @last_news is none

  town = nearest_unknown(@forgers, @known_forgers, @town) else return
  @known_forgers.add(town)
  @last_news = :gossip(town)
}

fn Reign.collect_taxes(edit self) {
  proved require @just_won(:command)

  coin = @money.newest_in_reach(@town)
  @chest = coin.number
  @last_news = :taxes(coin)
}

fn Reign.arrest(edit self, habit: Habit) {
  proved require @allows(:arrest(habit))

  @meet(:arrest, habit)
  if not @just_won(:arrest) { return }
  restrike = Restrike { from: @copied_penny(), to: most_like(@money, @town, @queen()) }
  @forgers.swap_remove(@town)
  @known_forgers.swap_remove(@town)
  @last_news = :restrike(restrike)
}

fn Reign.meet(edit self, purpose: Purpose, habit: Habit) {
  proved require @stage == :in_town

  // She is judged as she looks today, by a purse from the town where she is.
  claim @encounters.last() is some(met)
    and met.queen == @queen()
    and met.impostor == @impostor()
    and met.purse.town == @town
    and met.purse.year == @money.year

  encounter = @meeting(@town, purpose, habit)
  match encounter.outcome() {
    :won => @friends.add(@town)
    :lost => @friends.swap_remove(@town)
    :drawn => {}
  }

  @encounters.push(encounter)
  @last_news = none
  @stage = :met
}

// What this year's meeting has brought.
pub fn Reign.news(self) -> News? {
  claim result is none or @stage == :met

  if @stage == :met { @last_news } else { none }
}

// Whether this year's meeting was about this, and went her way.
fn Reign.just_won(self, purpose: Purpose) -> Bool {
  @stage == :met
    and @encounters.last() is some(met)
    and met.purpose == purpose
    and met.outcome() == :won
}

// What a forger in her town would copy, if the year ended now.
pub fn Reign.copied_penny(self) -> Coin { most_like(@money, @town, @impostor()) }

// The money at the year's end, after the forging and any restriking.
fn Reign.money_before_trade(self) -> Coinage {
  claim never panics
  claim result.year == @money.year and result.coins() == @money.coins()
  claim result.total() <= @money.total() + town_count * forged_each_year
  spec forged = after_forging(@money, @forgers, @impostor())
  claim match @news() {
    some(:restrike(it)) => result.follows_a_restrike(forged, @town, it.from.number, it.to.number)
    else => result == forged
  }

  // Neither brings a town an issue that it didn't have, and only a forger changes how many pennies
  // it has.
  claim every town: Town {
    every number, issue in @money.issues {
      issue.spread.at(town) > 0 or result.issues[number].spread.at(town) == 0
    }
  }

  claim every town: Town {
    result.pennies_in(town) == @money.pennies_in(town) + (if @forgers.has(town) { 150 } else { 0 })
  }

  var money = after_forging(@money, @forgers, @impostor())
  if @news() is some(:restrike(it)) { money.restrike(@town, it.from.number, it.to.number) }
  money
}

fn Reign.end_year(edit self) {
  proved require @stage is :in_town | :met
  claim @money.coins() == old @money.coins()
  claim @money.follows_a_year((old self).money_before_trade())

  @money = @money_before_trade()
  if @town == capital { @chest = @money.issues.size - 1 }
  @scattering = none
  @money.pass_year()
  @stage = :on_the_road
  if (@money.year - coronation) % years_per_issue != 0 { return }

  @deserters = Town.all.filter(town => @friends.has(town) and @errands.get(town) == :dispute)
  @friends = Set.of(Town.all.filter(town => @friends.has(town) and not @deserters.has(town)))
  prove every town: Town { Town.all[Int(town)] == town }
  prove every town: Town {
    @deserters.has(town) == ((old @friends).has(town) and @errands.get(town) == :dispute)
  }

  prove every town: Town {
    @friends.has(town) == ((old @friends).has(town) and not @deserters.has(town))
  }

  @errands = Map()
  @stage = if @money.year == assize_year { :at_assize } else { :minting }
}

fn Reign.witness_from(self, town: Town) -> Encounter {
  var candidates = List<Encounter>()
  for habit in Habit.all { candidates.push(@meeting(town, :dispute, habit)) }
  choose_witness(candidates, @friends.has(town))
}

pub fn Reign.tally(self) -> Tally {
  claim result.queen == @witnesses.count(witness => vote(witness) == :queen)
  claim result.impostor == @witnesses.count(witness => vote(witness) == :impostor)

  tally(@witnesses)
}

// The meetings at which a forger was caught.
pub fn Reign.arrests(self) -> List<Encounter> {
  @encounters.filter(met => met.purpose == :arrest and met.outcome() == :won)
}

// The towns whose forgers were never caught, which only the verdict reveals.
pub fn Reign.forgers_at_large(self) -> List<Town> {
  require @stage == :ended
  claim every town: Town { result.has(town) == @forgers.has(town) }

  Town.all.filter(town => @forgers.has(town))
}

// The queen's own pennies, without her mother's.
pub fn Reign.own_coins(self) -> List<Coin> {
  claim result.size == @money.issues.size - 1
  claim every coin in result { coronation <= coin.year <= assize_year }

  @money.issues[1..].map(issue => issue.coin)
}

pub fn Reign.delight_in(self, coin: Coin) -> Int {
  proved require coronation <= coin.year <= assize_year
  claim never panics
  claim -120 <= result <= 120

  court.delight(@fortune.queen_in(coin.year), coin.portrait, @fortune.fashion(coin.number))
}

pub type Renown { pub readonly portraits: Int, pub readonly errands: Int, pub readonly crown: Int }
  // The total can't overflow.
  claim @portraits.abs() + @errands.abs() + @crown.abs() <= Int.max_value()

pub fn Renown.total(self) -> Int { @portraits + @errands + @crown }

pub fn Reign.renown(self) -> Renown {
  coins = @own_coins()
  proof sum_bounds(coins, coin => @delight_in(coin), -120, 120)
  portraits = coins.sum(coin => @delight_in(coin))
  errands = @encounters.sum(encounter => encounter.renown())

  // Without these bounds, the prover doesn't always find that the total fits.
  prove -720 <= portraits <= 720
  prove -10 * @encounters.size <= errands <= 20 * @encounters.size
  Renown {
    portraits,
    errands,
    crown: if @stage == :ended and @tally().keeps_crown() { crown_renown } else { 0 },
  }
}
