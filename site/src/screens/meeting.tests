import test_tabs { BrowserTab, css }
import ../pages { best_figure, figures, open_played, open_reign, standing, text_of }
import ../rules/face { Percent }
import ../rules/players { moves_of, visitor }
import ../rules/realm { Town }

with test_tabs

fn renown(tab: BrowserTab) -> Int { standing(tab)[3].to_int() else panic("not a number") }

test "a witness backs whoever has the highest figure on the screen" {
  flattery: Percent = each(0, 40, 100)
  tab = open_played(7, flattery, reign => {
    reign.errands.any((town, errand) => errand == :dispute and reign.allows(:travel(town)))
  })

  tab.click(css(".destination .dispute"))
  before = renown(tab)
  place = each(0, 2)
  glimpsed = tab.texts(css(".seen"))[place]
  tab.click(css(".candidate:nth-of-type({place + 1})"))
  (first_yours, first_hers) = (figures(tab, ".purse .yours")[0], figures(tab, ".purse .hers")[0])
  expect glimpsed == "You glimpse one that’s {first_yours}% like you, and {first_hers}% like her"

  (yours, hers) = (best_figure(tab, ".purse .yours"), best_figure(tab, ".purse .hers"))
  expect figures(tab, ".purse .best").sorted() == [min(yours, hers), max(yours, hers)]
  (verdict, gain) = if yours > hers {
    ("you", 20)
  } else if hers > yours {
    ("Nan Simnel", -10)
  } else {
    ("neither of you", 0)
  }

  expect text_of(tab, ".outcome h3") == "The witness backs {verdict}"
  expect renown(tab) == before + gain
}

test "a witness who backs neither costs her nothing, and Nan's claim is answered" {
  round = [Town.fleecing, :crownbridge, :barleywick, :nunsford]
  moves = moves_of(
    7,
    reign => visitor(reign, round[(reign.year() - 1501) % 4]),
    until: reign => reign.year() == 1523,
  )

  tab = open_reign(7, moves)
  expect tab.count(css("#barleywick .dispute")) == 1 and renown(tab) == 130
  tab.click("Ride to Barleywick")
  tab.click("Approach the alewife")
  expect [1, 2, 3].map(
    place => tab.attribute(css(".purse li:nth-child({place}) .penny"), "aria-label") else ""
  ) == ["The penny of 1516", "The penny of 1501", "Your mother’s penny"]
  expect best_figure(tab, ".purse .yours") == 87 and best_figure(tab, ".purse .hers") == 87
  expect text_of(tab, ".speech") == "“One’s as like as the other. I’ll swear to neither of you.”"
  expect text_of(tab, ".reward") == "Barleywick is your friend." and renown(tab) == 130
  tab.click("Let the year pass")
  expect tab.count(css("#barleywick .dispute")) == 0 and tab.count(css("#barleywick .friend")) == 1
}
