// The year's meeting: whom she can approach, and what comes of it for errands and friendships.
part of reign

// What a meeting can bring her besides renown and friendship: the penny that she's paid in, the
// town of a forger, or the restriking that follows his arrest.
pub type News = taxes(Coin) | gossip(Town) | restrike(Restrike)

// What this person has in their purse now.
fn Reign.purse(self, town: Town, habit: Habit) -> Purse {
  claim never panics
  claim result.town == town and result.year == @money.year
  claim match @scattering {
    none => result == @fortune.purse(@money, town, habit)
    some(it) => result.gains_only(it.number, @fortune.purse(it.before, town, habit))
  }

  claim every coin in result.coins {
    @money.issues.any(issue => issue.coin == coin and issue.spread.at(town) > 0)
  }

  drawn = @fortune.purse(@money, town, habit)
  scattering = @scattering else return drawn
  @fortune.purse(scattering.before, town, habit).after_scattering(scattering.number, drawn)
}

// What would come of approaching this person now.
pub fn Reign.meeting(self, town: Town, purpose: Purpose, habit: Habit) -> Encounter {
  claim never panics
  claim result.purse.town == town and result.purse.year == @money.year
  claim result.queen == @queen() and result.impostor == @impostor() and result.purpose == purpose
  claim result.habit == habit and result.purse == @purse(town, habit)

  purse = @purse(town, habit)
  Encounter { purpose, habit, purse, queen: @queen(), impostor: @impostor() }
}

// Whether this person, in the town where she is, has a penny that passes for her today.
spec fn Reign.is_known_to(self, habit: Habit) -> Bool {
  any coin in @purse(@town, habit).coins { likeness(coin.portrait, @queen()) >= 80 }
}

fn Reign.deal_errands(edit self) {
  proved require @stage == :on_the_road
  claim every town: Town {
    @errands.get(town) == @fortune.errands(@money.issues.size - 1)[Int(town)]
  }

  errands = @fortune.errands(@money.newest().number)
  @errands = Map.of(Town.all, town => (town, errands[Int(town)]))
  proof towns_are_listed_in_order()
}

// `untried` has the errands that were left when their issue ended. Friendships decide the
// witnesses, so they can only change before any is heard.
fn Reign.lose_deserters(edit self, untried: Map<Town, Errand>) {
  proved require @witnesses.is_empty()
  claim every town: Town {
    deserts = (old @friends).has(town) and untried.get(town) == :dispute
    @deserters.has(town) == deserts
      and @friends.has(town) == ((old @friends).has(town) and not deserts)
  }

  @deserters = Town.all.filter(town => @friends.has(town) and untried.get(town) == :dispute)
  @friends = Set.of(Town.all.filter(town => @friends.has(town) and not @deserters.has(town)))
  proof towns_are_listed_in_order()
}

fn Reign.approach(edit self, habit: Habit) {
  proved require @allows(:approach(habit))
  claim @follows_from(old self, :approach(habit))

  errand = @errands.swap_remove(@town) else panic("the town has no errand")
  @meet(errand, habit)
  if @just_won(:overhear) { @hear_gossip() }
  if @just_won(:command) and @chest is none { @collect_taxes() }
}

fn Reign.meet(edit self, purpose: Purpose, habit: Habit) {
  proved require @stage == :in_town
  claim @encounters == old @encounters + [(old self).meeting(@town, purpose, habit)]

  // She is judged as she looks today, by a purse from the town where she is.
  claim @encounters.last() is some(met)
    and met.queen == @queen()
    and met.impostor == @impostor()
    and met.purse.town == @town
    and met.purse.year == @money.year
  claim if purpose != :dispute {
    @just_won(purpose) == ((old self).is_known_to(habit) != (purpose == :overhear))
  }

  encounter = @meeting(@town, purpose, habit)
  match encounter.outcome() {
    :won => @friends.add(@town)
    :lost => @friends.swap_remove(@town)
    :drawn => {}
  }

  @encounters.push(encounter)
  @last_news = none
  @stage = :met
}

// What this year's meeting has brought.
pub fn Reign.news(self) -> News? {
  claim result is none or @stage == :met

  if @stage == :met { @last_news } else { none }
}

// Whether this year's meeting was about this, and went her way.
fn Reign.just_won(self, purpose: Purpose) -> Bool {
  @stage == :met
    and @encounters.last() is some(met)
    and met.purpose == purpose
    and met.outcome() == :won
}

// What `Reign.follows_from` asks of every move.

// The one she approaches is the person on offer, about that town's errand or the arrest. Nothing
// else adds to her encounters, or changes an earlier one.
spec fn Reign.meets_whom_she_chose(self, before: Reign, move: Move) -> Bool {
  match move {
    :approach(habit) => before.errands.get(@town) is some(errand)
      and @encounters == before.encounters + [before.meeting(@town, errand, habit)]
    :arrest(habit) => @encounters == before.encounters + [before.meeting(@town, :arrest, habit)]
    else => @encounters == before.encounters
  }
}

// No meeting changes a penny in anyone's purse, even in a year when she has scattered some.
spec fn Reign.leaves_purses_alone(self, before: Reign, move: Move) -> Bool {
  move is not :approach(_) | :arrest(_) or every town: Town {
    every habit: Habit { @purse(town, habit) == before.purse(town, habit) }
  }
}

// Each issue gives every town one errand, which lasts until she tries it or the next is due.
spec fn Reign.tries_each_errand_once(self, before: Reign, move: Move) -> Bool {
  every town: Town {
    if move is :strike(_) {
      @errands.get(town) == @fortune.errands(before.money.issues.size)[Int(town)]
    } else if @stage is :minting | :at_assize or (move is :approach(_) and town == @town) {
      not @errands.has(town)
    } else {
      @errands.get(town) == before.errands.get(town)
    }
  }
}

// Success makes a friend and failure loses one. So does leaving the impostor unanswered until the
// next issue or the assize, and nothing else does.
spec fn Reign.wins_and_loses_friends(self, before: Reign, move: Move) -> Bool {
  every town: Town {
    was_friend = before.friends.has(town)
    if move is :approach(_) | :arrest(_) and town == @town {
      @encounters.last() is some(met)
        and @friends.has(town)
          == (met.outcome() == :won or (met.outcome() == :drawn and was_friend))
    } else if move == :ride_on and @stage != :on_the_road {
      deserts = was_friend and before.errands.get(town) == :dispute
      @friends.has(town) == (was_friend and not deserts) and @deserters.has(town) == deserts
    } else {
      @friends.has(town) == was_friend and @deserters.has(town) == before.deserters.has(town)
    }
  }
}
