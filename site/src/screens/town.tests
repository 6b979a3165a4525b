// With seed 7, the first issue needs an order in Crownbridge and Barleywick, and has something to
// overhear in Saltmouth. The late queen's penny is 49% like her daughter.
import test_tabs { css }
import ../pages { open_reign, standing, text_of, true_penny }

with test_tabs

test "she is obeyed where her own penny has arrived" {
  tab = open_reign(7, [true_penny])
  tab.click("Stay in Crownbridge")
  expect text_of(tab, ".local-money p") == "79 in 100 pennies here look like you."
  tab.click("Approach the mercer")
  expect tab.texts(css(".purse .yours")).has("100% you")
  expect text_of(tab, ".outcome h3") == "Recognized, and obeyed"
  expect text_of(tab, ".reward") == "+10 renown. Crownbridge is your friend."
  tab.click("Let the year pass")
  expect standing(tab) == ["1502", "31", "1 of 9", "10"]
  expect tab.count(css(".friend")) == 1 and tab.count(css("#crownbridge .friend")) == 1
}

test "she is ignored where it hasn't" {
  tab = open_reign(7, [true_penny])
  tab.click(css("#barleywick"))
  tab.click("Approach the corn dealer")
  expect tab.texts(css(".purse .yours")) == ["49% you", "49% you", "49% you"]
  expect text_of(tab, ".outcome h3") == "Taken for nobody, and ignored"
  expect text_of(tab, ".speech").contains("It opens for the queen and nobody else")
  expect text_of(tab, ".reward") == "Barleywick is not your friend."
  expect standing(tab) == ["1501", "30", "0 of 9", "0"]
}

test "a stranger hears the truth" {
  tab = open_reign(7, [true_penny])
  tab.click("Ride to Saltmouth")
  tab.click("Approach the fishwife")
  expect text_of(tab, ".outcome h3") == "Taken for nobody, and told the truth"
  expect text_of(tab, ".speech").contains("The rest unload at night")
}

test "only one penny of each purse shows beforehand, and it's really in that purse" {
  tab = open_reign(7, [true_penny, :travel(:saltmouth), :approach(:earner), :ride_on])
  tab.click("Ride to Fleecing")
  expect tab.count(css(".candidate .penny")) == 3 and tab.count(css(".unseen")) == 6
  glimpsed = tab.texts(css(".seen b"))
  tab.click("Approach the weaver")
  expect tab.texts(css(".purse .yours"))[0] == "{glimpsed[1]} you"
}

test "a town that needs nothing still takes a year" {
  tab = open_reign(7, [true_penny, :travel(:saltmouth), :approach(:earner), :ride_on])
  tab.click("Stay in Saltmouth")
  expect tab.count(css(".candidate")) == 0
  tab.click("Let the year pass")
  expect standing(tab) == ["1503", "32", "1 of 9", "10"]
}

test "a reload keeps what happened, and gives no second try" {
  tab = open_reign(7, [true_penny, :travel(:crownbridge)])
  tab.click("Approach the pawnbroker")
  before = tab.screen()
  tab.reload()
  expect tab.screen() == before
}

test "before a dispute, the page doesn't make a losing penny look like a winning one" {
  tab = pages.open_played(9, 25, reign => {
    reign.stage == :in_town and reign.errands.get(reign.town) == :dispute
  })

  expect tab.texts(css(".seen"))[0] == "You glimpse one that’s 82% like you, and 89% like her"
  expect tab.count(css(".glimpse.passes")) == 0
  expect text_of(tab, ".goal")
    == "You both claim the crown. Each is matched to her best penny in the purse, and the closer match wins."
}

test "in a claimed town, each row of likenesses has its label beside it" {
  tab = pages.open_played(9, 25, reign => {
    reign.stage == :in_town and reign.errands.get(reign.town) == :dispute
  })

  tab.resize(each(1280, 320), 800)
  expect tab.texts(css(".rivalry .labels span")) == ["You", "Nan"]
  expect tab.texts(css(".rivalry strong")) == ["67%", "76%", "82%", "90%"]
  expect tab.texts(css(".rivalry li .hers")) == ["38%", "95%", "89%", "81%"]
  for (label, row) in [(":first-child", "strong"), (":last-child", ".hers")] {
    top = tab.bounding_box(css(".rivalry .labels > {label}")).y
    expect (top - tab.bounding_box(css(".rivalry li:first-child {row}")).y).abs() < 1.0
  }
}
