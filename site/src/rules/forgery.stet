// What Nan's forgers do to the money, and which of them the queen hears of.
import ./coinage { Coin, Coinage }
import ./face { Face, likeness }
import ./realm { Town, roads_between, town_count }
import ./trade { most_pennies }

pub const forged_each_year = 150

// Of the issues that are in a town, the one most like a face, or the oldest of those that tie.
pub fn most_like(money: Coinage, town: Town, face: Face) -> Coin {
  claim never panics
  claim money.holds(result.number, town) and result == money.issues[result.number].coin
  claim every number, issue in money.issues {
    lead = likeness(result.portrait, face) - likeness(issue.coin.portrait, face)
    issue.spread.at(town) == 0 or lead > 0 or (lead == 0 and result.number <= number)
  }

  present = money.issues.filter(issue => issue.spread.at(town) > 0)
  present.max_by(issue => likeness(issue.coin.portrait, face))?.coin else never
}

// The money once each of these towns' forgers has done a year's work.
pub fn after_forging(money: Coinage, forgers: Set<Town>, impostor: Face) -> Coinage {
  proved require money.total() + town_count * forged_each_year <= most_pennies
  claim never panics
  claim result.total() <= money.total() + town_count * forged_each_year
  claim result.year == money.year and result.coins() == money.coins()
  claim every number, issue in money.issues {
    every town: Town {
      is_copied = forgers.has(town) and number == most_like(money, town, impostor).number
      result.issues[number].spread.at(town)
        == issue.spread.at(town) + (if is_copied { 150 } else { 0 })
    }
  }

  claim every town: Town {
    result.pennies_in(town) == money.pennies_in(town) + (if forgers.has(town) { 150 } else { 0 })
  }

  var next = money
  for done, town in Town.all {
    invariant next.year == money.year and next.coins() == money.coins()
    invariant next.total() <= money.total() + done * forged_each_year
    invariant every place: Town {
      has_worked = Int(place) < done and forgers.has(place)
      next.pennies_in(place) == money.pennies_in(place) + (if has_worked { 150 } else { 0 })
    }

    invariant every number, issue in money.issues {
      every place: Town {
        is_copied = Int(place) < done
          and forgers.has(place)
          and number == most_like(money, place, impostor).number
        next.issues[number].spread.at(place)
          == issue.spread.at(place) + (if is_copied { 150 } else { 0 })
      }
    }

    if forgers.has(town) {
      next.add_pennies(most_like(money, town, impostor).number, town, forged_each_year)
    }
  }

  next
}

// The forger whom a truth that's overheard in this town would name.
pub fn nearest_unknown(forgers: Set<Town>, known: Set<Town>, here: Town) -> Town? {
  claim never panics
  claim if result is some(named) { forgers.has(named) and not known.has(named) }

  // Any other that she doesn't know of is farther off, or as far and heard later at the assize.
  claim every other: Town {
    if forgers.has(other) and not known.has(other) {
      result is some(named)
        and (roads_between(here, named) < roads_between(here, other)
          or (roads_between(here, named) == roads_between(here, other)
            and Int(named) <= Int(other)))
    }
  }

  unknown = Town.all.filter(town => forgers.has(town) and not known.has(town))
  unknown.min_by(town => roads_between(here, town))
}
