import test_tabs { css, open_tab, wait }
import ./pages { open_played, open_reign, play_to_the_end, standing, text_of, true_penny }

with test_tabs

test "a reign begins at the mint in 1501" {
  tab = open_tab("/")
  tab.click("Take the crown")
  expect standing(tab) == ["1501", "30", "0 of 9", "0"]
  expect tab.is_visible("Strike this penny")
}

test "on the first screen, the queen ages until her penny no longer passes" {
  tab = open_tab("/")
  expect tab.is_visible("100% alike") and tab.is_visible("“God save the queen!”")
  wait(10s)
  expect tab.is_visible("43% alike") and tab.is_visible("“And who might you be?”")
}

test "reading the rules leaves a half-made portrait as it was" {
  tab = open_reign(7)
  tab.type("Chin", "1")
  tab.click("Rules")
  expect tab.is_visible("Very well")
  tab.press("escape")
  expect not tab.is_visible("Very well") and tab.value("Chin") == "1"
}

test "abdicating asks first, and an abandoned reign sets no record" {
  tab = open_played(7, 0, reign => reign.year() == 1504)
  tab.click("Abdicate")
  tab.click("Reign on")
  expect standing(tab)[0] == "1504"
  tab.click("Abdicate")
  tab.click("Give up the crown")
  expect standing(tab) == ["1501", "30", "0 of 9", "0"]
  play_to_the_end(tab)
  expect tab.count(css(".record")) == 0
}

test "a new reign doesn't inherit the portrait that was on the die" {
  tab = open_reign(7)
  tab.type("Nose", "20")
  tab.click("Abdicate")
  tab.click("Give up the crown")
  expect text_of(tab, ".likeness") == "100%"
}
