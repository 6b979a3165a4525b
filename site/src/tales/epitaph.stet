// How history remembers a reign.
must not panic

import ../rules/court { flattery }
import ../rules/face { Face, Feature, likeness }
import ../rules/reign { Reign }

pub data Epitaph { title: Text, words: Text }

spec fn age(face: Face) -> Int { face.hair + face.eyes + face.nose + face.mouth + face.chin }

// How many more notches of age her portraits have, in all, than the faces that sat for them.
spec fn added_age(reign: Reign) -> Int {
  reign.own_coins().sum(coin => age(coin.portrait) - age(reign.fortune.queen_in(coin.year)))
}

spec fn never_flattered(reign: Reign) -> Bool {
  every coin in reign.own_coins() {
    every feature: Feature {
      coin.portrait.wear(feature) >= reign.fortune.queen_in(coin.year).wear(feature)
    }
  }
}

// The average likeness of her pennies to her face when each was struck.
pub fn candor(reign: Reign) -> Int {
  require reign.money.issues.size > 1
  claim if never_flattered(reign) and added_age(reign) <= 0 { result >= 100 }

  coins = reign.own_coins()
  coins.sum(coin => likeness(coin.portrait, reign.fortune.queen_in(coin.year))) / coins.size
}

// Whether her pennies have more notches of age, in all, than the faces that sat for them.
fn looks_older_on_pennies(reign: Reign) -> Bool {
  claim result == (added_age(reign) > 0)

  proof sum_scaled(
    reign.own_coins(),
    -1,
    coin => age(coin.portrait) - age(reign.fortune.queen_in(coin.year)),
    coin => flattery(reign.fortune.queen_in(coin.year), coin.portrait),
  )
  reign.own_coins().sum(coin => flattery(reign.fortune.queen_in(coin.year), coin.portrait)) < 0
}

pub fn epitaph(reign: Reign) -> Epitaph {
  require reign.stage == :ended
  claim (result.title is "the Forgotten" | "the Untimely" | "the Ever-Young")
    == (reign.tally().impostor > reign.tally().queen)

  // Nobody is mocked for a vanity that she never had.
  claim if never_flattered(reign) { result.title != "the Ever-Young" }

  // Whichever way the verdict goes, a name that speaks of age is true of her portraits in all.
  claim if result.title is "the Untimely" | "the Venerable" { added_age(reign) > 0 }
  claim if result.title is "the Ever-Young" | "the Well-Preserved" { added_age(reign) <= 0 }

  (title, words) = remembered_as(
    reign.tally().keeps_crown(),
    reign.renown().total(),
    candor(reign),
    looks_older_on_pennies(reign),
  )
  Epitaph { title, words }
}

fn remembered_as(
  keeps_crown: Bool,
  renown: Int,
  likeness_on_average: Int,
  looks_older: Bool,
) -> (Str, Str) {
  is_honest = likeness_on_average >= 90
  if not keeps_crown {
    return if is_honest {
      (
        "the Forgotten",
        "You told the truth, but it didn’t travel. You keep Nan’s geese now, and they know you at once.",
      )
    } else if looks_older {
      (
        "the Untimely",
        "Your pennies ran on ahead, and the realm couldn’t wait for you to catch up. You keep Nan’s geese, and look more like the queen every year.",
      )
    } else {
      (
        "the Ever-Young",
        "The realm adores the queen on its pennies, and has found her. You keep her geese, and hear the truth all day.",
      )
    }
  }

  if renown >= 480 {
    (
      "the Great",
      "You were as lovely as you could afford to be, and not one notch lovelier. Nan goes back to her geese.",
    )
  } else if is_honest {
    (
      "the Plain",
      "No poet ever praised your pennies, but any shepherd could pick you out of a crowd. Nan goes back to her geese.",
    )
  } else if looks_older {
    (
      "the Venerable",
      "Your pennies grew old before you did, and everyone who met you was pleasantly surprised. Nan goes back to her geese.",
    )
  } else {
    (
      "the Well-Preserved",
      "Scholars still argue over how many women your pennies show. Enough of them were you. Nan goes back to her geese.",
    )
  }
}

expect remembered_as(false, 900, 90, each(false, true)).0 == "the Forgotten"
expect remembered_as(false, 900, 89, false).0 == "the Ever-Young"
expect remembered_as(false, 900, 89, true).0 == "the Untimely"
expect remembered_as(true, 480, 100, false).0 == "the Great"
expect remembered_as(true, 480, 89, true).0 == "the Great"
expect remembered_as(true, 479, 90, each(false, true)).0 == "the Plain"
expect remembered_as(true, 479, 89, false).0 == "the Well-Preserved"
expect remembered_as(true, 479, 89, true).0 == "the Venerable"
