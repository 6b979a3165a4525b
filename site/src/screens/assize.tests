import test_tabs { css }
import ../pages { best_figure, open_played, text_of }

with test_tabs

test "each witness's vote follows from the purse on the screen, and the tally from the votes" {
  // At 33, the witnesses of Crownbridge and Fleecing back neither.
  tab = open_played(7, each(0, 25, 33, 100), reign => reign.stage == :at_assize)
  var votes = List<Text>()
  for town in Town.all {
    expect not tab.is_visible("Hear the verdict")
    tab.click("Call {town.title}")
    (yours, hers) = (best_figure(tab, ".purse .yours"), best_figure(tab, ".purse .hers"))
    votes.push(if yours > hers { "You" } else if hers > yours { "Nan" } else { "Neither" })
    expect tab.texts(css(".bench strong"))[..votes.size] == votes

    (for_queen, for_nan) = (votes.count(it => it == "You"), votes.count(it => it == "Nan"))
    expect text_of(tab, ".tally") == "{for_queen} for you, and {for_nan} for Nan Simnel"
  }

  expect tab.is_visible("Hear the verdict")
}

test "the assize says who chose each witness" {
  // This player ends with every town as a friend but two, and Tinhollow is one of those.
  tab = open_played(7, 25, reign => reign.witnesses.size == 6)
  expect text_of(tab, ".reward") == "Eelmarsh is your friend, so you chose its witness."
  tab.click("Call Tinhollow")
  expect text_of(tab, ".reward") == "Tinhollow is not your friend, so Nan chose its witness."
}

test "the verdict repeats the bench's count, with the winner first" {
  tab = open_played(7, each(0, 100), reign => reign.allows(:hear_verdict))
  (for_queen, for_nan) = (tab.count(css(".seat-won")), tab.count(css(".seat-lost")))
  tab.click("Hear the verdict")
  expect text_of(tab, ".verdict")
    .ends_with("crown, {max(for_queen, for_nan)} to {min(for_queen, for_nan)}")
}

test "the assize opens by naming the friends that were left to the impostor" {
  tab = open_played(7, 100, reign => reign.stage == :at_assize)
  expect text_of(tab, ".desertions")
    == "You left Nan Simnel unanswered, and lost the friendship of Crownbridge and Fleecing."
}
