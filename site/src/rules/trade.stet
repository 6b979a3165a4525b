// How the pennies of one issue move along the roads.
import ./realm { Road, Town, are_neighbors, roads, town_count }

pub type Pennies = Int where it >= 0

// No reign has this many, which is how the prover knows that no sum of pennies overflows.
pub const most_pennies = 1_000_000

// How many pennies of one issue are in each town.
pub type Spread { counts: [Pennies; town_count] }

pub fn Spread.even(pennies: Pennies) -> Spread {
  claim result.total() == town_count * pennies

  Spread { counts: [pennies; town_count] }
}

pub fn Spread.at(self, town: Town) -> Pennies { @counts[Int(town)] }

pub spec fn Spread.total(self) -> Int {
  opaque

  claim every town: Town { 0 <= @at(town) <= result }

  @counts.sum()
}

pub fn Spread.set(edit self, town: Town, pennies: Pennies) {
  claim @total() == old @total() - old @at(town) + pennies
  claim every other: Town {
    @at(other) == (if other == town { pennies } else { old @at(other) })
  }

  @counts[Int(town)] = pennies
}

pub fn Spread.after_a_year(self) -> Spread {
  proved require @total() <= most_pennies
  claim never panics
  claim terminates

  // Trade neither makes nor loses a penny.
  claim result.total() == @total()

  // A town gains pennies only if a road joins it to a town that had some a year ago.
  claim every town: Town {
    result.at(town) <= @at(town)
      or any source: Town { are_neighbors(source, town) and @at(source) > 0 }
  }

  // No town sends out the last of its pennies.
  claim every town: Town { @at(town) == 0 or result.at(town) > 0 }

  // What a town gains or loses is just what its own roads bring in and take out.
  claim every town: Town {
    result.at(town) == @at(town) + roads.sum(road => @brought_by(road, town))
  }

  // Every load is reckoned from last year's counts, so that no penny rides two roads in a year.
  var next = self
  for road in roads {
    next.carry(road.from, road.to, @at(road.from) * road.grade.traffic / 100)
    next.carry(road.to, road.from, @at(road.to) * road.grade.traffic / 100)
  }

  next
}

// What a road brings to a town in a year, less what it takes away.
spec fn Spread.brought_by(self, road: Road, town: Town) -> Int {
  if town != road.from and town != road.to { return 0 }
  other_end = if town == road.from { road.to } else { road.from }
  @at(other_end) * road.grade.traffic / 100 - @at(town) * road.grade.traffic / 100
}

fn Spread.carry(edit self, from: Town, to: Town, load: Pennies) {
  proved require load <= @at(from) and @total() <= most_pennies

  @counts[Int(from)] -= load
  @counts[Int(to)] += load
}

test "a highway carries three times as much as a hill track, and only to the next town" {
  var spread = Spread.even(0)
  spread.set(:fleecing, 1000)
  next = spread.after_a_year()
  expect Town.all.map(town => next.at(town)) == [240, 160, 0, 360, 160, 0, 80, 0, 0]
}

test "no town sends out more than it has" (counts: [u16; town_count]) {
  var spread = Spread.even(0)
  for town in Town.all { spread.set(town, counts[Int(town)]) }
  next = spread.after_a_year()
  expect Town.all.all(town => next.at(town) >= spread.at(town) / 5)
}
