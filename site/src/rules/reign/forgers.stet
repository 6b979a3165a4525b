// The forgers of a reign: where they settle, how she hears of them, and their arrest.
part of reign

// What an arrest does to a town's money at the year's end.
pub data Restrike { from: Coin, to: Coin }

fn Reign.settle_forgers(edit self) {
  claim every town: Town {
    settles = @money.issues.size <= issue_count
      and @fortune.errands(@money.issues.size)[Int(town)] == :dispute
    @forgers.has(town) == ((old @forgers).has(town) or settles)
  }

  if @money.newest().number >= issue_count { return }
  next_errands = @fortune.errands(@money.newest().number + 1)
  @forgers =
    Set.of(Town.all.filter(town => @forgers.has(town) or next_errands[Int(town)] == :dispute))
  proof towns_are_listed_in_order()
}

fn Reign.hear_gossip(edit self) {
  proved require @just_won(:overhear) and @last_news is none

  town = nearest_unknown(@forgers, @known_forgers, @town) else return
  @known_forgers.add(town)
  @last_news = :gossip(town)
}

fn Reign.arrest(edit self, habit: Habit) {
  proved require @allows(:arrest(habit))
  claim @follows_from(old self, :arrest(habit))

  @meet(:arrest, habit)
  if not @just_won(:arrest) { return }
  restrike = Restrike { from: @copied_penny(), to: most_like(@money, @town, @queen()) }
  @forgers.swap_remove(@town)
  @known_forgers.swap_remove(@town)
  @last_news = :restrike(restrike)
}

// What a forger in her town would copy, if the year ended now.
pub fn Reign.copied_penny(self) -> Coin { most_like(@money, @town, @impostor()) }

// The money at the year's end, after the forging and any restriking.
fn Reign.money_before_trade(self) -> Coinage {
  claim never panics
  claim terminates
  claim result.year == @money.year and result.coins() == @money.coins()
  claim result.total() <= @money.total() + town_count * forged_each_year
  spec forged = after_forging(@money, @forgers, @impostor())
  claim match @news() {
    some(:restrike(it)) => result.follows_a_restrike(forged, @town, it.from.number, it.to.number)
    else => result == forged
  }

  // Neither brings a town an issue that it didn't have, and only a forger changes how many pennies
  // it has.
  claim every town: Town {
    every number, issue in @money.issues {
      issue.spread.at(town) > 0 or result.issues[number].spread.at(town) == 0
    }
  }

  claim every town: Town {
    result.pennies_in(town) == @money.pennies_in(town) + (if @forgers.has(town) { 150 } else { 0 })
  }

  var money = after_forging(@money, @forgers, @impostor())
  if @news() is some(:restrike(it)) { money.restrike(@town, it.from.number, it.to.number) }
  money
}

// The meetings at which a forger was caught.
pub fn Reign.arrests(self) -> List<Encounter> {
  @encounters.filter(met => met.purpose == :arrest and met.outcome() == :won)
}

// The towns whose forgers were never caught, which only the verdict reveals.
pub fn Reign.forgers_at_large(self) -> List<Town> {
  require @stage == :ended
  claim every town: Town { result.has(town) == @forgers.has(town) }

  Town.all.filter(town => @forgers.has(town))
}

// What `Reign.follows_from` asks of every move.

// With each penny from 1506 to 1521, a forger settles wherever the impostor's next claims will be.
// None comes at any other time. An arrest removes one, and brings a restriking, exactly when she's
// recognized.
spec fn Reign.settles_and_catches_forgers(self, before: Reign, move: Move) -> Bool {
  catches_one = move is :arrest(habit) and before.is_known_to(habit)
  (@news() is some(:restrike(_))) == catches_one and every town: Town {
    settles = move is :strike(_)
      and 1506 <= @money.year <= 1521
      and @fortune.errands(before.money.issues.size + 1)[Int(town)] == :dispute
    is_caught = catches_one and town == @town
    @forgers.has(town) == ((before.forgers.has(town) or settles) and not is_caught)
  }
}

// No forger is stopped unless she had heard of him, and someone in his town has just known her.
spec fn Reign.stops_forgers_only_by_arrest(self, before: Reign, move: Move) -> Bool {
  every town: Town {
    if before.forgers.has(town) and not @forgers.has(town) {
      before.known_forgers.has(town)
        and before.town == town
        and move is :arrest(habit)
        and before.is_known_to(habit)
    }
  }
}

// Each truth that she overhears names the nearest forger that she didn't know of, if there is one.
// She learns of them in no other way, and knows of each until he's caught.
spec fn Reign.learns_of_forgers_by_gossip(self, before: Reign, move: Move) -> Bool {
  hears_a_truth = move is :approach(habit)
    and before.errands.get(before.town) == :overhear
    and not before.is_known_to(habit)
  named = if @news() is some(:gossip(town)) { some(town) } else { none }
  nearest = nearest_unknown(before.forgers, before.known_forgers, @town)
  named == (if hears_a_truth { nearest } else { none }) and every town: Town {
    @known_forgers.has(town)
      == (@forgers.has(town) and (before.known_forgers.has(town) or named == town))
  }
}
