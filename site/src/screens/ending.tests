// With seed 7, the queen's wear adds up to 18, 25, 36, 45, 55 and 64 at the six sittings, and to 4,
// 5, 5, 8, 14 and 14 in the feature that's in fashion.
import test_tabs { css }
import ../pages { open_played, open_reign, standing, stored, text_of }
import ../rules/face { Face }
import ../rules/players { flatterer, homebody, moves_of, seeker, visitor }
import ../rules/realm { Town }

with test_tabs

test "a queen who was always a goddess loses to the girl who looks like one" {
  tab = open_played(7, 100, reign => reign.allows(:hear_verdict))
  tab.click("Hear the verdict")
  expect text_of(tab, ".verdict").starts_with("Nan Simnel takes the crown")
  expect text_of(tab, "h2") == "Aldith the Ever-Young"
  expect tab.texts(css(".cabinet span")) == [
    "1501: 82% true", "1506: 75% true", "1511: 64% true", "1516: 55% true", "1521: 45% true",
    "1526: 36% true",
  ]
  [portraits, _, crown, _] = tab.texts(css(".figures dd")) else panic("a figure is missing")
  expect portraits == "+{243 + 50}" and crown == "+0"
}

test "an honest queen keeps her crown, and the next reign remembers her renown" {
  tab = open_played(7, 0, _ => false)
  expect text_of(tab, ".verdict").starts_with("You keep the crown")
  expect text_of(tab, "h2") == "Aldith the Plain"
  [portraits, travels, crown, total] =
    tab.texts(css(".figures dd")) else panic("a figure is missing")
  expect portraits == "+0"
    and crown == "+100"
    and total.to_int() == travels.to_int().map(it => it + 100)

  tab.click("Reign again")
  expect standing(tab) == ["1501", "30", "0 of 9", "0"]
  pages.play_to_the_end(tab)
  expect text_of(tab, ".record") == total
}

test "a tied assize leaves the queen her crown" {
  tab = open_played(16, 20, _ => false)
  expect text_of(tab, ".verdict") == "You keep the crown, 4 to 4"
  expect tab.texts(css(".figures dd"))[2] == "+100"
}

test "a deposed queen sees her renown, and that it sets no record" {
  record = each(some(150), none)
  tab = open_reign(7, moves_of(7, it => homebody(it, portrait: Face.even(0))), record: record)
  expect text_of(tab, ".verdict") == "Nan Simnel takes the crown, 9 to 0"
  expect text_of(tab, ".total dd") == "313"
  expect tab.is_visible("A reign that loses the crown sets no record.")
  tab.click("Reign again")
  expect standing(tab)[0] == "1501" and stored(tab)?.earlier_best == record
}

test "a kept crown sets the record" {
  tab = open_reign(7, moves_of(7, seeker))
  expect text_of(tab, ".verdict") == "You keep the crown, 6 to 3"
  expect text_of(tab, ".total dd") == "430" and not tab.screen().contains("no record")
  tab.click("Reign again")
  expect stored(tab)?.earlier_best == 430
}

test "a crown that's kept on a tie sets the record too" {
  tab = open_reign(16, moves_of(16, it => flatterer(it, 20)), record: 150)
  expect text_of(tab, ".verdict") == "You keep the crown, 4 to 4"
  expect not tab.screen().contains("no record")
  total = text_of(tab, ".total dd")
  tab.click("Reign again")
  expect total != "150" and stored(tab)?.earlier_best == total.to_int()
}

test "a queen who is a crone on every penny is the Venerable" {
  tab = open_reign(7, moves_of(7, it => homebody(it, portrait: Face.even(20))))
  expect text_of(tab, ".verdict") == "You keep the crown, 9 to 0"
  expect text_of(tab, ".total dd") == "−287"
  expect text_of(tab, "h2") == "Aldith the Venerable"
}

test "a queen who loses with four true pennies and two that are too old is the Untimely" {
  moves = moves_of(7, it => {
    homebody(it, portrait: if it.year() < 1521 { it.queen() } else { Face.even(20) })
  })

  tab = open_reign(7, moves)
  expect text_of(tab, ".verdict") == "Nan Simnel takes the crown, 8 to 1"
  expect text_of(tab, ".total dd") == "−43"
  expect text_of(tab, "h2") == "Aldith the Untimely"
}

test "a queen who loses as a crone once and a goddess after that is still the Ever-Young" {
  moves = moves_of(7, it => {
    homebody(it, portrait: Face.even(if it.year() == 1501 { 20 } else { 0 }))
  })

  tab = open_reign(7, moves)
  expect text_of(tab, ".verdict") == "Nan Simnel takes the crown, 9 to 0"
  expect text_of(tab, ".total dd") == "183"
  expect text_of(tab, "h2") == "Aldith the Ever-Young"
}

test "a queen who is only a little older on her pennies is still the Plain" {
  (notches, likeness, renown, title) = each((3, 85, 42, "Venerable"), (2, 90, 78, "Plain"))
  moves = moves_of(7, it => {
    if it.stage != :minting { return homebody(it) }
    :strike(Face.from(feature => it.queen().wear(feature) + notches))
  })

  tab = open_reign(7, moves)
  expect tab.texts(css(".cabinet span")).all(text => text.ends_with(": {likeness}% true"))
  expect text_of(tab, ".total dd") == "{renown}" and text_of(tab, "h2") == "Aldith the {title}"
}

test "one more notch of age in all makes her the Venerable, whatever the court made of it" {
  (first_eyes, portraits, renown, title) =
    each((6, "+3", 373, "Well-Preserved"), (7, "+2", 372, "Venerable"))
  moves = moves_of(7, reign => {
    if reign.stage != :minting { return seeker(reign) }
    face = reign.queen()
    eyes = face.eyes + (if reign.year() == 1501 { first_eyes } else { 6 })
    :strike(Face { ..face, eyes, nose: face.nose - 3, mouth: face.mouth - 3 })
  })

  tab = open_reign(7, moves)
  expect tab.texts(css(".figures dd"))[0] == portraits
  expect text_of(tab, ".total dd") == "{renown}" and text_of(tab, "h2") == "Aldith the {title}"
}

test "a negative total has a true minus sign, wherever it's shown" {
  tab = open_reign(7, moves_of(7, it => homebody(it, portrait: Face.even(20))), record: -300)
  expect text_of(tab, ".total dd") == "−287" and standing(tab)[3] == "−287"
  expect text_of(tab, ".record") == "−300"
}

test "five goddesses and the face of 1531 make her the Great, down to 480 renown" {
  (hair_in_1506, renown, title) =
    each((0, 492, "Great"), (12, 480, "Great"), (13, 479, "Well-Preserved"))
  round = [Town.crownbridge, :barleywick, :eelmarsh, :ravenscar, :nunsford, :fleecing]
  moves = moves_of(7, reign => {
    portrait = match reign.year() {
      1506 => Face.even(0).retouched(:hair, hair_in_1506)
      1526 => Face { hair: 19, eyes: 13, nose: 13, mouth: 16, chin: 14 }
      else => Face.even(0)
    }

    visitor(reign, round[(reign.year() - 1501) % 6], portrait: portrait)
  })

  tab = open_reign(7, moves)
  expect text_of(tab, ".verdict") == "You keep the crown, 6 to 3"
  expect text_of(tab, ".total dd") == "{renown}" and text_of(tab, "h2") == "Aldith the {title}"
}
