// What the court makes of a portrait. This is the temptation: flattery pays at once.
import ./face { Face, Feature }

// How many notches younger than the truth a portrait is, in all. It's negative for a cruel one.
pub fn flattery(truth: Face, portrait: Face) -> Int {
  claim -100 <= result <= 100

  Feature.all.sum(feature => truth.wear(feature) - portrait.wear(feature))
}

// A notch of flattery earns one renown, or two in the feature that's in fashion. A notch the other
// way costs as much.
pub fn delight(truth: Face, portrait: Face, fashion: Feature) -> Int {
  claim if portrait == truth { result == 0 }

  flattery(truth, portrait) + truth.wear(fashion) - portrait.wear(fashion)
}

// Takes a percentage of the wear off every feature, to the nearest notch.
pub fn flattered(truth: Face, percent: face.Percent) -> Face {
  Face.from(feature => (truth.wear(feature) * (100 - percent) + 50) / 100)
}

expect delight(Face.even(10), Face.even(8), :nose) == 12
expect delight(Face.even(10), Face.even(10).retouched(:nose, 13), :nose) == -6
expect delight(Face.even(10), Face.even(10).retouched(:chin, 13), :nose) == -3
expect flattered(Face.even(10), 25) == Face.even(8)
expect flattered(Face.even(10), 100) == Face.even(0)
