import test_tabs { BrowserTab, css }
import ../pages { best_figure, figures, open_played, standing, text_of }
import ../rules/face { Percent }

with test_tabs

fn renown(tab: BrowserTab) -> Int { standing(tab)[3].to_int() else panic("not a number") }

test "a witness backs whoever has the highest figure on the screen" {
  flattery: Percent = each(0, 40, 100)
  tab = open_played(7, flattery, reign => {
    reign.errands.any((town, errand) => errand == :dispute and reign.allows(:travel(town)))
  })

  tab.click(css(".destination .dispute"))
  before = renown(tab)
  place = each(0, 2)
  glimpsed = tab.texts(css(".seen"))[place]
  tab.click(css(".candidate:nth-of-type({place + 1})"))
  (first_yours, first_hers) = (figures(tab, ".purse .yours")[0], figures(tab, ".purse .hers")[0])
  expect glimpsed == "You glimpse one that’s {first_yours}% like you, and {first_hers}% like her"

  (yours, hers) = (best_figure(tab, ".purse .yours"), best_figure(tab, ".purse .hers"))
  expect figures(tab, ".purse .best").sorted() == [min(yours, hers), max(yours, hers)]
  (verdict, gain) = if yours > hers {
    ("you", 20)
  } else if hers > yours {
    ("Nan Simnel", -10)
  } else {
    ("neither of you", 0)
  }

  expect text_of(tab, ".outcome h3") == "The witness backs {verdict}"
  expect renown(tab) == before + gain
}
