// Everything that's left to chance in a reign. It all follows from one seed, so playing the same
// moves again gives the same reign, and a reload can't deal a better hand.
import random
import ./aging { Life }
import ./calendar { Year, coronation }
import ./coinage { Coinage }
import ./encounter { Errand }
import ./face { Face, Feature }
import ./purse { Habit, Purse }
import ./realm { Town, town_count }

// The number of the first issue under which the impostor is abroad.
pub const impostors_debut = 3

pub type Fortune {
  seed: u32,
  pub readonly queen: Life,
  pub readonly impostor: Life,
  fashions: List<Feature>,
}
  // The queen starts young and ends old. The impostor starts younger, and stays young.
  claim every feature: Feature {
    @impostor.first.wear(feature) < @queen.first.wear(feature) <= 4
      and @impostor.last.wear(feature) <= 4
      and @queen.last.wear(feature) >= 13
  }
  claim @fashions.size > 0

pub fn Fortune.new(seed: u32) -> Fortune {
  var rng = random.new(seed)
  (queen, impostor) = (Life.of_queen(edit rng), Life.of_impostor(edit rng))
  Fortune { seed, queen, impostor, fashions: rng.sample(Feature.all, Feature.all.size) }
}

pub fn Fortune.queen_in(self, year: Year) -> Face {
  claim @queen.shows(result, year)

  @queen.face_in(year)
}

pub fn Fortune.impostor_in(self, year: Year) -> Face {
  claim @impostor.shows(result, year)

  @impostor.face_in(year)
}

pub fn Fortune.fashion(self, issue: Size) -> Feature { @fashions[issue % @fashions.size] }

// What each town needs of the queen under one issue, in the order of `Town.all`.
pub fn Fortune.errands(self, issue: Size) -> List<Errand> {
  claim result.size == town_count and result.has(:dispute) == (issue >= impostors_debut)

  disputes = if issue < impostors_debut { 0 } else if issue < impostors_debut + 2 { 1 } else { 2 }
  var errands: List<Errand> = List.filled_by(town_count, place => {
    if place < disputes { :dispute } else if place % 2 == 0 { :command } else { :overhear }
  })

  var rng = random.stream(@seed, 1000 + issue)
  rng.shuffle(edit errands)
  errands
}

pub fn Fortune.purse(self, money: Coinage, town: Town, habit: Habit) -> Purse {
  claim never panics
  claim result.town == town and result.year == money.year
  claim every coin in result.coins {
    money.issues.any(issue => issue.coin == coin and issue.spread.at(town) > 0)
  }

  person = Int(town) * Habit.all.size + Int(habit)
  var rng = random.stream(@seed, (money.year - coronation + 2) * 1000 + person)
  Purse(money, town, habit, edit rng)
}

test "the impostor claims more towns as the reign goes on" (seed: u32) {
  fortune = Fortune(seed)
  disputes = [1, 2, 3, 4, 5, 6].map(issue => fortune.errands(issue).count(it => it == :dispute))
  expect disputes == [0, 0, 1, 1, 2, 2]
  orders = [1, 2, 3, 4, 5, 6].map(issue => fortune.errands(issue).count(it => it == :command))
  expect orders == [5, 5, 4, 4, 4, 4]
}
