import test_tabs { css }
import ../pages { open_reign, text_of, true_penny }
import ../rules/players { has_arrived, moves_of, visitor }
import ../rules/realm { Town }

with test_tabs

test "pennies carried from the capital make a town know her" {
  tab = open_reign(7, [true_penny, :travel(:crownbridge), :approach(:earner)])
  tab.click("Let the year pass")
  expect text_of(tab, ".chest p") == "Your chest holds 600 pennies of 1501, 100% like you."
  expect not tab.is_visible("Scatter them here")

  // Saltmouth's 132 new pennies among 396 become 732 among 996.
  tab.click("Ride to Saltmouth")
  expect text_of(tab, ".local-money b") == "33 in 100"
  tab.click("Scatter them here")
  expect text_of(tab, ".local-money b") == "73 in 100"
  expect text_of(tab, ".chest p").starts_with("Your chest is empty.")
  expect not tab.is_visible("Scatter them here") and tab.count(css(".candidate")) == 3
}

test "the first penny can be scattered in High Cold under the last, and the page reloads" {
  way = [Town.crownbridge, :fleecing, :tinhollow]
  moves = moves_of(
    7,
    reign => visitor(reign, way.get(reign.year() - 1501) else :high_cold),
    until: reign => has_arrived(reign, 1526),
  )

  tab = open_reign(7, moves)
  expect text_of(tab, ".chest p").starts_with("Your chest holds 600 pennies of 1501")
  expect text_of(tab, ".local-money b") == "7 in 100"
  tab.click("Scatter them here")
  expect text_of(tab, ".local-money b") == "6 in 100"
  before = tab.screen()
  tab.reload()
  expect tab.screen() == before
}
