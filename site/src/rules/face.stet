// A face, and how alike two faces are. Queens, portraits and impostors all use this one type.
import json { Json }

pub table Feature | label: Str {
  hair            | "Hair"
  eyes            | "Eyes"
  nose            | "Nose"
  mouth           | "Mouth"
  chin            | "Chin"
}

pub const most_wear = 20

// How far the years have gone with one feature, in notches. At 0 it's just as poets would have it.
pub type Wear = Int where 0 <= it <= most_wear
pub type Percent = Int where 0 <= it <= 100

pub data Face { hair: Wear, eyes: Wear, nose: Wear, mouth: Wear, chin: Wear }
pub Face is Json

pub fn Face.even(wear: Wear) -> Face { Face.from(_ => wear) }

pub fn Face.from(wear_of: fn(Feature) -> Wear) -> Face {
  Face {
    hair: wear_of(:hair),
    eyes: wear_of(:eyes),
    nose: wear_of(:nose),
    mouth: wear_of(:mouth),
    chin: wear_of(:chin),
  }
}

pub fn Face.wear(self, feature: Feature) -> Wear {
  match feature {
    :hair => @hair
    :eyes => @eyes
    :nose => @nose
    :mouth => @mouth
    :chin => @chin
  }
}

pub fn Face.retouched(self, feature: Feature, wear: Wear) -> Face {
  claim every other: Feature {
    result.wear(other) == (if other == feature { wear } else { @wear(other) })
  }

  Face.from(other => if other == feature { wear } else { @wear(other) })
}

// Five features of twenty notches make a hundred, so each notch of difference costs exactly one
// percent. Nothing is rounded, and the figure that a player sees is the one that decides.
pub fn likeness(a: Face, b: Face) -> Percent {
  claim result == 100 - Feature.all.sum(feature => (a.wear(feature) - b.wear(feature)).abs())
  claim (result == 100) == (a == b)

  100
    - (a.hair - b.hair).abs()
    - (a.eyes - b.eyes).abs()
    - (a.nose - b.nose).abs()
    - (a.mouth - b.mouth).abs()
    - (a.chin - b.chin).abs()
}

expect likeness(Face.even(0), Face.even(20)) == 0
expect likeness(Face.even(7), Face.even(7)) == 100

test "a younger nose doesn't make up for an older chin" {
  portrait = Face { hair: 10, eyes: 10, nose: 4, mouth: 10, chin: 16 }
  expect likeness(Face.even(10), portrait) == 88
}
