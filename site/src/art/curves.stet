// The lines of a profile that looks to the right, as SVG paths. Each is drawn twice by hand, young
// and old, and a feature's wear says how far to go from one to the other.
import ../rules/face { Face, Feature, Wear, most_wear }

// The two paths must have the same commands in the same places.
fn blend(young: Str, aged: Str, wear: Wear) -> Text {
  targets = aged.words().list()
  var path = ""
  for place, word in young.words().list() {
    if word.to_float() is some(from) and targets[place].to_float() is some(to) {
      path.add("{(from + (to - from) * F64(wear) / F64(most_wear)).to_fixed(1)} ")
    } else {
      path.add("{word} ")
    }
  }

  path
}

// How strongly to draw a wrinkle that first shows at `onset` and deepens over eight notches.
pub fn depth(wear: Wear, onset: Int) -> F64 { (F64(wear - onset) / 8.0).clamp(0.0, 1.0) }

// From the top of the forehead to the throat.
pub fn profile(face: Face) -> Text {
  forehead = "M 20 -74 C 38 -68 47 -54 49 -38 C 50 -32 49 -27 48 -22 "
  nose = blend(
    "C 49 -12 55 -4 61 2 C 65 6 63 11 59 12 C 57 13 54 14 52 16",
    "C 63 -18 75 -4 79 13 C 81 22 74 25 68 22 C 62 20 57 21 52 19",
    face.nose,
  )
  mouth = blend(
    "C 52 20 55 22 57 25 C 57 28 53 30 50 31 C 53 32 56 34 55 37 C 53 40 48 40 47 44",
    "C 52 23 52 27 52 30 C 52 32 50 33 48 33 C 50 34 51 35 51 37 C 50 39 48 41 48 44",
    face.mouth,
  )
  chin = blend(
    "C 47 47 50 51 48 56 C 46 62 39 63 32 61 C 26 60 18 59 15 66 C 12 74 13 86 20 102",
    "C 52 46 58 51 56 58 C 55 64 51 66 47 67 C 50 78 42 87 32 88 C 30 92 31 97 34 102",
    face.chin,
  )

  "{forehead}{nose}{mouth}{chin}"
}

pub fn outline(face: Face) -> Text {
  nape = blend("L -36 102 C -24 82 -20 60 -28 36", "L -46 102 C -42 82 -34 60 -34 36", face.chin)
  "{profile(face)}{nape}C -56 20 -62 -20 -54 -44 C -42 -74 -6 -82 20 -74 Z"
}

pub fn jawline(wear: Wear) -> Text {
  blend("M 32 61 C 18 57 2 46 -5 22", "M 47 67 C 26 74 -2 62 -7 24", wear)
}

pub fn nostril(wear: Wear) -> Text {
  blend(
    "M 56 9 C 53 8 51 11 48 10 C 45 9 45 5 47 3",
    "M 69 17 C 62 14 57 18 50 16 C 43 14 44 5 51 2",
    wear,
  )
}

pub fn lips(wear: Wear) -> Text {
  blend(
    "M 55 23 C 59 26 55 30 50 31 C 57 33 57 38 51 39 C 45 38 42 33 39 29 C 45 29 50 25 55 23 Z",
    "M 52 30 C 52 31 51 33 48 33 C 51 34 51 36 50 37 C 45 36 41 37 36 39 C 41 33 47 31 52 30 Z",
    wear,
  )
}

pub fn smile(wear: Wear) -> Text {
  blend("M 50 31 C 46 32 41 31 37 27", "M 48 33 C 43 33 38 35 34 42", wear)
}

pub fn eyebrow(wear: Wear) -> Text {
  blend("M 45 -32 C 38 -39 26 -39 16 -31", "M 46 -30 C 38 -33 27 -31 15 -21", wear)
}

pub fn eye(wear: Wear) -> Text {
  blend(
    "M 40 -23 C 34 -27 27 -23 20 -17 C 27 -13 33 -11 39 -13 C 41 -16 41 -20 40 -23 Z",
    "M 39 -19 C 34 -20 28 -18 22 -14 C 28 -13 33 -12 38 -13 C 39 -15 39 -17 39 -19 Z",
    wear,
  )
}

pub fn iris(wear: Wear) -> Text {
  blend(
    "M 39 -23 C 30 -27 29 -12 37 -12 C 41 -14 41 -20 39 -23 Z",
    "M 38 -19 C 31 -20 31 -13 36 -13 C 39 -14 39 -17 38 -19 Z",
    wear,
  )
}

pub fn lashes(wear: Wear) -> Text {
  blend("M 45 -25 C 38 -21 33 -29 18 -16", "M 41 -19 C 37 -20 31 -20 19 -12", wear)
}

pub fn hair(wear: Wear) -> Text {
  blend(
    "M 46 -54 C 50 -78 18 -94 -14 -90 C -56 -86 -78 -52 -74 -12 C -72 16 -54 40 -28 44 "
      + "C -20 34 -22 14 -20 -2 C -18 -14 -6 -16 2 -8 C 2 -26 10 -44 24 -48 C 32 -51 40 -50 46 -54 Z",
    "M 24 -72 C 18 -79 2 -83 -14 -81 C -46 -77 -63 -50 -62 -16 C -61 6 -50 26 -33 33 "
      + "C -27 24 -24 10 -22 -4 C -20 -16 -12 -20 -6 -17 C -9 -30 -6 -46 3 -55 C 9 -62 16 -66 24 -72 Z",
    wear,
  )
}

pub fn strands(wear: Wear) -> Text {
  blend(
    "M 38 -60 C 4 -66 -6 -30 -64 -18 M 14 -46 C -6 -40 -20 -16 -62 -6 M -26 0 C -34 6 -46 8 -62 4 "
      + "M -28 30 C -40 28 -52 22 -60 14",
    "M 10 -68 C -14 -62 -20 -32 -56 -18 M -8 -44 C -18 -34 -28 -16 -56 -8 M -28 -4 C -36 2 -46 2 -56 0 "
      + "M -33 22 C -40 20 -48 14 -54 8",
    wear,
  )
}

// The plait that hangs from the bun, and shortens until there's nothing left of it.
pub fn tresses(wear: Wear) -> Text {
  blend(
    "M -70 0 C -100 24 -72 44 -86 66 C -94 80 -82 94 -66 92 C -74 82 -56 74 -56 58 C -56 44 -44 40 -46 20 Z",
    "M -60 0 C -66 4 -62 8 -64 10 C -64 12 -62 14 -60 14 C -60 12 -58 12 -58 10 C -56 10 -52 10 -50 8 Z",
    wear,
  )
}

expect blend("M 0 10 L 4 -4", "M 20 10 L 8 4", 5) == "M 5.0 10.0 L 5.0 -2.0 "

test "every notch of the nose, the mouth and the chin changes the outline" (face: Face) {
  for feature in [Feature.nose, :mouth, :chin] {
    next = (face.wear(feature) + 1) % (most_wear + 1)
    expect outline(face) != outline(face.retouched(feature, next))
  }
}
