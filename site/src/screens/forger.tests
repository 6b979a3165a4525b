import test_tabs { BrowserTab, css }
import ../pages { open_reign, standing, text_of }
import ../rules/players { moves_to_fleecing, moves_to_tinhollow }

with test_tabs

// The towns that the map marks as having a forger.
fn marked(tab: BrowserTab) -> List<Town> {
  Town.all.filter(town => tab.count(css("#{town.name} .forger-mark")) == 1)
}

test "the widow tells her of the forger, who is marked from then on" {
  tab = open_reign(7, moves_to_tinhollow())
  expect not tab.screen().lower_ascii().contains("forg")
  tab.click("Approach the widow")
  expect text_of(tab, ".outcome h3") == "Taken for nobody, and told the truth"
  expect tab.texts(css(".gossip p")) == [
    "“And there’s a dead shaft at Tinhollow where the ore comes up with the queen’s head on it.”",
    "You have learned of a forger in Tinhollow.",
  ]
  expect standing(tab)[3] == "30" and tab.texts(css("main button")) == ["Let the year pass"]
  expect not tab.screen().contains("Nan")

  tab.click("Let the year pass")
  if each(false, true) { tab.reload() }
  expect marked(tab) == [:tinhollow] and not tab.screen().contains("Nan")
  expect (tab.attribute(css("#tinhollow"), "aria-label") else "").starts_with(
    "Tinhollow, a friend, with a forger. Arrest the forger."
  )
  expect tab.count(css(".destination .forger-mark")) == 1
  expect text_of(tab, "#about-tinhollow .forger-mark") == "Forger"
  expect text_of(tab, "#about-tinhollow .need") == "Arrest the forger"

  tab.click("Stay in Tinhollow")
  expect text_of(tab, ".forgery p") == "Forger He’s here, copying the penny of 1501."
  expect tab.count(css(".forgery .issue-1")) == 1 and not tab.screen().contains("Nan")
}

test "a truth names only one forger, who may be in another town" {
  tab = open_reign(7, moves_to_fleecing())
  tab.click("Approach the weaver")
  expect text_of(tab, ".gossip b") == "Saltmouth" and tab.count(css(".forgery")) == 0
  tab.click("Let the year pass")
  expect marked(tab) == [:saltmouth]
  expect text_of(tab, "#about-saltmouth .need") == "Overhear the truth"
  tab.click("Ride to Saltmouth")
  expect text_of(tab, ".forgery p").ends_with("copying the penny of 1501.")
}

test "with no forger to name, a truth is only a truth" {
  tab = open_reign(7, [pages.true_penny, :travel(:saltmouth), :approach(:earner)])
  expect tab.count(css(".outcome.won")) == 1 and tab.count(css(".outcome p")) == 2
}

test "every town's gossip says where the forger is, and no forger's tale names Nan" {
  for town in Town.all {
    tale = forgers.in_town(town)
    expect forgers.gossip(town).contains(town.title)
    expect not [forgers.gossip(town), tale.setting, tale.won, tale.lost].any(
      it => it.contains("Nan")
    )
  }
}
