import ./outlook { share_like_queen }
import ./players { moves_by_plan }
import ./reign { Reign }

fn counts_in(reign: Reign, town: Town) -> List<Int> {
  reign.money.issues.map(issue => Int(issue.spread.at(town)))
}

// An honest queen who has stayed in Crownbridge until she's about to ride out in this year, or to
// the end if that's 1531.
fn at_home(seed: u32, year: Int) -> Reign {
  Reign.replay(
    seed,
    moves_by_plan(
      seed,
      it => it.queen(),
      _ => :crownbridge,
      it => { it.year() == year and it.stage == :on_the_road },
    ),
  )
}

test "a forger floods Tinhollow from 1506, and the forgers cost a stay-at-home her crown" {
  expect [1506, 1510, 1515].map(year => share_like_queen(at_home(7, year), :tinhollow))
    == [21, 71, 22]
  reign = at_home(7, 1531)
  expect (reign.tally().impostor, reign.tally().queen, reign.renown().total()) == (8, 1, 50)
  expect reign.forgers_at_large()
    == [:crownbridge, :saltmouth, :barleywick, :fleecing, :tinhollow, :high_cold]
}

test "a town that's claimed twice running has only one forger" {
  expect at_home(10, each(1511, 1516)).errands.get(:tinhollow) == :dispute
  expect counts_in(at_home(10, 1515), :tinhollow)[1] == 842
  expect at_home(10, 1531).forgers_at_large() == [:fleecing, :nunsford, :tinhollow, :ravenscar]
}

test "of the issues that are equally like a face, the oldest that's in the town is chosen" {
  var money = Coinage()
  for wear in [2, 6, 4] {
    money.strike(Face.even(wear))
    if wear != 4 { money.pass_year() }
  }

  // The second is in Saltmouth, and the third is still in the capital.
  expect money.issues.map(issue => issue.spread.at(:saltmouth) > 0) == [true, true, true, false]
  expect [Town.crownbridge, :saltmouth, :high_cold].map(
    town => most_like(money, town, Face.even(4)).number
  ) == [3, 1, 0]
}
