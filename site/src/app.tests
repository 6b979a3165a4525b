import test_tabs { css, open_blank_tab, open_tab, wait }
import ./pages {
  click_through, open_played, open_reign, play_to_the_end, standing, text_of, true_penny,
}
import ./rules/reign { Stage }

with test_tabs

test "a reign begins at the mint in 1501" {
  tab = open_tab("/")
  tab.click("Take the crown")
  expect standing(tab) == ["1501", "30", "0 of 9", "0"]
  expect tab.is_visible("Strike this penny")
}

// Plays the first year that README.md shows.
fn expect_first_year(seed: u32) {
  tab = open_reign(seed)
  expect tab.attribute("As I am", "aria-pressed") == "true"
  expect tab.texts(css(".figures dd")) == ["100%", "+0"]
  tab.click("Strike this penny")
  expect tab.texts(css(".plaque small"))
    == ["79 in 100 like you"] + List<Text>.filled(8, "0 in 100 like you")
  (outcome, friends, renown) = if text_of(tab, "#about-saltmouth .need") == "Overhear the truth" {
    ("Taken for nobody, and told the truth", "1 of 9", "10")
  } else {
    ("Taken for nobody, and ignored", "0 of 9", "0")
  }

  click_through(tab, ["Ride to Saltmouth", "Approach the fishwife"])
  expect text_of(tab, ".outcome h3") == outcome
  tab.click("Let the year pass")
  expect standing(tab) == ["1502", "31", friends, renown]
  expect text_of(tab, "#saltmouth small") == "33 in 100 like you"
}

test "the first year goes as README.md shows it, whatever the seed" (seed: u32) {
  set_time_limit(4m)
  expect_first_year(seed)
}

test "so it does for a queen who is too young for “Kindly” to change her" {
  expect_first_year(4_294_905_345)
}

test "on the first screen, the queen ages until her penny no longer passes" {
  tab = open_tab("/")
  expect tab.is_visible("100% alike") and tab.is_visible("“God save the queen!”")
  wait(10s)
  expect tab.is_visible("43% alike") and tab.is_visible("“And who might you be?”")
}

test "with reduced motion, the first screen shows her old at once" {
  tab = open_blank_tab()
  tab.set_reduced_motion(true)
  tab.visit("/")
  expect tab.is_visible("You, in 1531") and tab.is_visible("43% alike")
}

test "reading the rules leaves a half-made portrait as it was" {
  tab = open_reign(7)
  tab.type("Chin", "1")
  tab.click("Rules")
  expect tab.is_visible("Very well")
  tab.press("escape")
  expect not tab.is_visible("Very well") and tab.value("Chin") == "1"
}

test "abdicating asks first, and an abandoned reign sets no record" {
  tab = open_played(7, 0, reign => reign.year() == 1504)
  tab.click("Abdicate")
  tab.click("Reign on")
  expect standing(tab)[0] == "1504"
  tab.click("Abdicate")
  tab.click("Give up the crown")
  expect standing(tab) == ["1501", "30", "0 of 9", "0"]
  play_to_the_end(tab)
  expect tab.count(css(".record")) == 0
}

test "a new reign doesn't inherit the portrait that was on the die" {
  tab = open_reign(7)
  tab.type("Nose", "20")
  tab.click("Abdicate")
  tab.click("Give up the crown")
  expect text_of(tab, ".likeness") == "100%"
}

test "the second half of a double click doesn't choose a person" {
  tab = open_reign(7, [true_penny])
  tab.resize(1280, 800)

  // The map's Barleywick lies where the next screen has its first candidate.
  tab.double_click(css("#barleywick"))
  expect tab.count(css(".candidate")) == 3
}

test "on a phone, each screen fits and starts at the top" {
  set_time_limit(2m)
  tab = open_played(7, 20, reign => reign.year() == 1526)
  tab.resize(360, 640)
  for step in [
    "Strike this penny",
    "Stay in Crownbridge",
    "Approach the pawnbroker",
    "Let the year pass",
  ] {
    expect not tab.overflows_horizontally(css("html"))
    tab.click(step)
    expect tab.bounding_box(css(".top-bar")).y == 0.0
  }
}

test "on the narrowest phone, nothing spills out of any screen's panels" {
  set_time_limit(2m)
  stage = each(Stage.all)
  tab = open_played(7, 25, reign => reign.year() >= 1526 and reign.stage == stage)
  tab.resize(320, 568)
  expect not tab.overflows_horizontally(css("html, .panel"))
}

test "no run of clicks breaks the page" {
  set_time_limit(2m)
  year = each(1501, 1514, 1530)
  open_played(7, 30, reign => reign.year() == year).run_random_steps(40)
}
