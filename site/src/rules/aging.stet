// How a face ages on its own. Nothing that the player does has any effect on it.
import random
import ./calendar { Year, coronation, reign_length }
import ./face { Face, Feature, Wear }

// A face at the coronation and at the assize. Each feature goes from one to the other at its own
// steady pace.
pub type Life { pub readonly first: Face, pub readonly last: Face }
  claim every feature: Feature { @first.wear(feature) <= @last.wear(feature) }

pub fn Life.of_queen(edit rng: random.Rng) -> Life {
  Life { first: face_between(edit rng, 2, 4), last: face_between(edit rng, 13, 20) }
}

// The impostor is still young when the reign ends.
pub fn Life.of_impostor(edit rng: random.Rng) -> Life {
  Life { first: face_between(edit rng, 0, 1), last: face_between(edit rng, 1, 4) }
}

fn face_between(edit rng: random.Rng, least: Wear, most: Wear) -> Face {
  require least <= most
  claim every feature: Feature { least <= result.wear(feature) <= most }

  Face {
    hair: rng.between(least, most),
    eyes: rng.between(least, most),
    nose: rng.between(least, most),
    mouth: rng.between(least, most),
    chin: rng.between(least, most),
  }
}

pub fn Life.face_in(self, year: Year) -> Face {
  claim @shows(result, year)

  Face.from(feature => wear_in(year, @first.wear(feature), @last.wear(feature)))
}

// Each feature is as far along its way as the reign is, rounded down to a notch.
pub spec fn Life.shows(self, face: Face, year: Int) -> Bool {
  every feature: Feature {
    gone = face.wear(feature) - @first.wear(feature)
    whole_way = @last.wear(feature) - @first.wear(feature)
    gone * 30 <= whole_way * (year - 1501) < (gone + 1) * 30
  }
}

fn wear_in(year: Year, first: Wear, last: Wear) -> Wear {
  first + (last - first) * (year - coronation) / reign_length
}

pub proof fn nobody_grows_younger(life: Life, earlier: Year, later: Year, feature: Feature) {
  claim if earlier <= later {
    life.face_in(earlier).wear(feature) <= life.face_in(later).wear(feature)
  }
}

test "each feature ages at its own pace" {
  life = Life {
    first: Face.even(2),
    last: Face { hair: 2, eyes: 8, nose: 14, mouth: 17, chin: 20 },
  }

  expect life.face_in(1501) == Face.even(2)
  expect life.face_in(1511) == Face { hair: 2, eyes: 4, nose: 6, mouth: 7, chin: 8 }
  expect life.face_in(1531) == life.last
}
