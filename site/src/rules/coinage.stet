// All the money in the realm. Other files can change it only by the methods here.
import ./calendar { Year, assize_year, coronation, issue_count }
import ./face { Face }
import ./realm { Town, capital, town_count }
import ./trade { Pennies, Spread, most_pennies }

// The late queen left the realm short of coin, so the mint strikes some from new metal too.
pub const inheritance_per_town = 300
pub const new_metal = 400

// The percentage of the capital's pennies that the mint melts down and strikes again, at each
// issue and at the end of each year. It reaches no other town, which is why old pennies linger.
const recoinage = 50

// Issues are numbered in order, from the late queen's, which is 0.
pub data Coin { number: Size, year: Int, portrait: Face }

pub const mothers_coin = Coin {
  number: 0,
  year: 1488,
  portrait: Face { hair: 11, eyes: 17, nose: 20, mouth: 12, chin: 9 },
}

// Whether a coin could be in a town by this year, if it left the mint in the year of its issue and
// took one road a year.
pub spec fn Coin.can_reach(self, town: Town, year: Int) -> Bool {
  year - @year >= town.roads_from_mint
}

pub data Issue { coin: Coin, spread: Spread }

pub type Coinage { pub readonly year: Year, pub readonly issues: List<Issue> }
  claim 0 < @issues.size <= issue_count + 1
  claim @total() <= most_pennies
  claim every number, issue in @issues { issue.coin.number == number and issue.coin.year <= @year }
  // No penny is anywhere before its issue, or sooner than the roads could have brought it there.
  claim every issue in @issues {
    every town: Town {
      issue.spread.at(town) == 0 or issue.coin.can_reach(town, @year)
    }
  }
  // No town ever runs out, so there's always something to fill a purse with.
  claim every town: Town {
    any issue in @issues { issue.spread.at(town) > 0 }
  }

pub fn Coinage.new() -> Coinage {
  claim result.year == coronation and result.coins() == [mothers_coin]
  claim every town: Town { result.pennies_in(town) == inheritance_per_town }
  claim result.total() == town_count * inheritance_per_town

  Coinage {
    year: coronation,
    issues: [Issue { coin: mothers_coin, spread: Spread.even(inheritance_per_town) }],
  }
}

// The design of every issue so far.
pub spec fn Coinage.coins(self) -> [Coin] { @issues.map(issue => issue.coin) }

// Every penny in every town.
pub spec fn Coinage.total(self) -> Int { total_of(@issues) }

spec fn total_of(issues: [Issue]) -> Int {
  claim every issue in issues { issue.spread.total() <= result }

  issues.sum(issue => issue.spread.total())
}

pub spec fn Coinage.holds(self, number: Size, town: Town) -> Bool {
  number < @issues.size and @issues[number].spread.at(town) > 0
}

pub fn Coinage.newest(self) -> Coin { @issues[@issues.size - 1].coin }

// The newest penny that could have come from the mint to a town by now.
pub fn Coinage.newest_in_reach(self, town: Town) -> Coin {
  claim never panics
  claim result.number < @issues.size and result == @issues[result.number].coin
  claim result.can_reach(town, @year)
  claim every issue in @issues {
    issue.coin.number <= result.number or not issue.coin.can_reach(town, @year)
  }

  @issues.last_where(issue => issue.coin.year <= @year - town.roads_from_mint)?.coin
    else panic("the town's own pennies have reached it")
}

pub fn Coinage.pennies_in(self, town: Town) -> Int {
  claim never panics
  claim result <= most_pennies

  proof sum_le(@issues, issue => issue.spread.at(town), issue => issue.spread.total())
  @issues.sum(issue => issue.spread.at(town))
}

pub fn Coinage.strike(edit self, portrait: Face) {
  proved require @issues.size <= issue_count and @total() + new_metal <= most_pennies
  claim @year == old @year and @total() == old @total() + new_metal
  claim @newest() == Coin { number: old @issues.size, year: @year, portrait }
  claim every town: Town {
    town == capital or @issues[@issues.size - 1].spread.at(town) == 0
  }

  claim @issues.size == old @issues.size + 1
  claim every number, issue in old @issues { @issues[number].coin == issue.coin }
  claim @follows_a_strike(old self)

  coin = Coin { number: @issues.size, year: @year, portrait }
  @issues.push(Issue { coin, spread: Spread.even(0) })
  @recoin()
}

pub fn Coinage.pass_year(edit self) {
  proved require @year < assize_year and @total() + new_metal <= most_pennies
  claim @total() == old @total() + new_metal
  claim @year == old @year + 1 and @coins() == old @coins()
  claim @follows_a_year(old self)

  // Away from the mint, nothing but trade changes what a town holds.
  claim every number, issue in old @issues {
    every town: Town {
      town == capital or @issues[number].spread.at(town) == issue.spread.after_a_year().at(town)
    }
  }

  @issues = @issues.map(issue => Issue { coin: issue.coin, spread: issue.spread.after_a_year() })
  prove @issues.sum(issue => issue.spread.at(capital))
    == (old @issues).map(issue => issue.spread.after_a_year()).sum(spread => spread.at(capital))
  prove @issues.sum(issue => issue.spread.total()) == old @total()
  @year += 1
  @recoin()
}

// Puts pennies that the queen has brought with her, or that a forger has made, into a town's hands.
pub fn Coinage.add_pennies(edit self, number: Size, town: Town, pennies: Pennies) {
  proved require number < @issues.size and @issues[number].coin.can_reach(town, @year)
  proved require @total() + pennies <= most_pennies
  claim @total() == old @total() + pennies
  claim @year == old @year and @coins() == old @coins()
  claim @follows_an_addition(old self, number, town, pennies)
  claim every place: Town {
    @pennies_in(place) == (old self).pennies_in(place) + (if place == town { pennies } else { 0 })
  }

  edit spread = @issues[number].spread
  spread.set(town, spread.at(town) + pennies)
}

// Strikes all of a town's pennies of one issue again, as another issue that's already there.
pub fn Coinage.restrike(edit self, town: Town, from: Size, to: Size) {
  proved require @holds(from, town) and @holds(to, town)
  claim @total() == old @total() and @year == old @year and @coins() == old @coins()
  claim @follows_a_restrike(old self, town, from, to)
  claim every place: Town { @pennies_in(place) == (old self).pennies_in(place) }

  pennies = @issues[from].spread.at(town)
  @issues[from].spread.set(town, 0)
  edit spread = @issues[to].spread
  spread.set(town, spread.at(town) + pennies)
}

fn Coinage.recoin(edit self) {
  proved require @total() + new_metal <= most_pennies
  claim @total() == old @total() + new_metal
  claim @year == old @year and @issues.size == old @issues.size
  claim every number, issue in old @issues { @issues[number].coin == issue.coin }
  claim @is_recoined_from((old @issues).map(issue => issue.spread))

  proof sum_le(@issues, issue => issue.due_for_melting(), issue => issue.spread.total())
  melted: Pennies = @issues.sum(issue => issue.due_for_melting())
  spec in_capital = @issues.sum(issue => issue.spread.at(capital))
  @issues = @issues.map(issue => issue.melted_down())
  proof sum_same(
    old @issues,
    issue => issue.melted_down().spread.total(),
    issue => issue.spread.total() - issue.due_for_melting(),
  )
  prove @issues.sum(issue => issue.spread.at(capital)) == in_capital - melted
  prove @issues.sum(issue => issue.spread.total()) == old @total() - melted
  prove @issues[@issues.size - 1].spread.total() <= total_of(@issues)
  edit newest = @issues[@issues.size - 1].spread
  held = newest.at(capital)
  prove held <= most_pennies and melted <= most_pennies
  newest.set(capital, held + melted + new_metal)
  prove @issues.sum(issue => issue.spread.at(capital)) == in_capital + new_metal
  prove @issues.sum(issue => issue.spread.total()) == old @total() + new_metal
}

fn Issue.due_for_melting(self) -> Pennies {
  proved require @spread.total() <= most_pennies

  @spread.at(capital) * recoinage / 100
}

fn Issue.melted_down(self) -> Issue {
  proved require @spread.total() <= most_pennies
  claim result.spread.total() == @spread.total() - @due_for_melting()
  claim result.coin == @coin
  claim every town: Town {
    result.spread.at(town)
      == @spread.at(town) - (if town == capital { @due_for_melting() } else { 0 })
  }

  var spread = @spread
  spread.set(capital, spread.at(capital) - @due_for_melting())
  Issue { coin: @coin, spread }
}

// The rest of this file says where every penny is after each of the things that can happen to
// the money. The claims above use it, and so do those on the queen's moves.

// A new issue starts with nothing, and then the mint goes to work.
pub spec fn Coinage.follows_a_strike(self, before: Coinage) -> Bool {
  @is_recoined_from(before.issues.map(issue => issue.spread) + [Spread.even(0)])
}

// Each issue has a year of trade, and then the mint goes to work.
pub spec fn Coinage.follows_a_year(self, before: Coinage) -> Bool {
  @is_recoined_from(before.issues.map(issue => issue.spread.after_a_year()))
}

// One town gains pennies of one issue, and every other count is as it was.
pub spec fn Coinage.follows_an_addition(
  self,
  before: Coinage,
  number: Size,
  town: Town,
  pennies: Int,
) -> Bool {
  @issues.size == before.issues.size and every other, issue in before.issues {
    every place: Town {
      gain = if other == number and place == town { pennies } else { 0 }
      @issues[other].spread.at(place) == issue.spread.at(place) + gain
    }
  }
}

// In one town, one issue gains all that another had, and every other count is as it was.
pub spec fn Coinage.follows_a_restrike(
  self,
  before: Coinage,
  town: Town,
  from: Size,
  to: Size,
) -> Bool {
  @issues.size == before.issues.size and every number, issue in before.issues {
    every place: Town {
      moved = if place == town { before.issues[from].spread.at(town) } else { 0 }
      gain = (if number == to { moved } else { 0 }) - (if number == from { moved } else { 0 })
      @issues[number].spread.at(place) == issue.spread.at(place) + gain
    }
  }
}

// The mint touches no town but the capital. There each older issue loses its share, and the newest
// gains all of that and the new metal.
spec fn Coinage.is_recoined_from(self, before: [Spread]) -> Bool {
  if @issues.size != before.size { return false }
  leaves_other_towns = every number, spread in before {
    every town: Town {
      town == capital or @issues[number].spread.at(town) == spread.at(town)
    }
  }

  melts_older_issues = every number in 0..before.size - 1 {
    pennies = before[number].at(capital)
    @issues[number].spread.at(capital) == pennies - pennies * recoinage / 100
  }

  leaves_other_towns
    and melts_older_issues
    and @issues.sum(issue => issue.spread.at(capital))
      == before.sum(spread => spread.at(capital)) + new_metal
}
