import random
import ../rules/face { Feature }
import ../rules/players { homebody, reign_of, seeker }

fn age_of(face: Face) -> Int { face.hair + face.eyes + face.nose + face.mouth + face.chin }

test "candor sets each penny against the face that sat for it" {
  reign = reign_of(7, it => homebody(it, portrait: Face.even(0)))

  // Her wear adds up to 18, 25, 36, 45, 55 and 64 at the six sittings.
  expect candor(reign) == (82 + 75 + 64 + 55 + 45 + 36) / 6
}

test "whichever way her portraits stray, the epitaph is true to them" (whims: u32) {
  // She leans young or old, and each feature strays from that, so the notches often nearly cancel.
  var rng = random.new(whims), added_age = 0, notches_wrong = 0
  lean = rng.between(-2, 2)
  reign = reign_of(7, sitting => {
    if sitting.stage != :minting { return seeker(sitting) }
    truth = sitting.queen()
    portrait = Face.from(feature => (truth.wear(feature) + lean + rng.between(-4, 4)).clamp(0, 20))
    added_age += age_of(portrait) - age_of(truth)
    notches_wrong += Feature.all.sum(it => (portrait.wear(it) - truth.wear(it)).abs())
    :strike(portrait)
  })

  is_honest = notches_wrong <= 6 * 10
  expected = if not reign.tally().keeps_crown() {
    if is_honest {
      "the Forgotten"
    } else if added_age > 0 {
      "the Untimely"
    } else {
      "the Ever-Young"
    }
  } else if reign.renown().total() >= 480 {
    "the Great"
  } else if is_honest {
    "the Plain"
  } else if added_age > 0 {
    "the Venerable"
  } else {
    "the Well-Preserved"
  }

  expect epitaph(reign).title == expected
}

test "one more notch of age in all makes a deposed queen the Untimely" {
  // Three goddesses take 79 notches off her, and two crones put 81 on.
  (taken_off, title) = each((3, "the Ever-Young"), (2, "the Ever-Young"), (1, "the Untimely"))
  reign = reign_of(7, it => {
    portrait = match it.year() {
      1501..=1511 => Face.even(0)
      1516 => Face { ..it.queen(), hair: it.queen().hair - taken_off }
      else => Face.even(20)
    }

    homebody(it, portrait: portrait)
  })

  expect not reign.tally().keeps_crown() and epitaph(reign).title == title
}
