import test_tabs { BrowserTab, css, role }
import ../rules/face { Face }
import ../rules/reign { Move }
import ../pages { click_through, open_reign, standing, text_of }
import ../rules/players {
  has_arrived, homebody, moves_of, moves_to_fleecing, moves_to_tinhollow, seeker, visitor,
}

with test_tabs

// The towns that the map marks as having a forger.
fn marked(tab: BrowserTab) -> List<Town> {
  Town.all.filter(town => tab.count(css("#{town.name} .forger-mark .anvil")) == 1)
}

test "the widow tells her of the forger, who is marked from then on" {
  tab = open_reign(7, moves_to_tinhollow())
  expect not tab.screen().lower_ascii().contains("forg")
  tab.click("Approach the widow")
  expect text_of(tab, ".outcome h3") == "Taken for nobody, and told the truth"
  expect tab.texts(css(".gossip p")) == [
    "“And there’s a dead shaft at Tinhollow where the ore comes up with the queen’s head on it.”",
    "You have learned of a forger in Tinhollow.",
  ]
  expect standing(tab)[3] == "30" and tab.texts(css("main button")) == ["Let the year pass"]
  expect not tab.screen().contains("Nan")

  tab.click("Let the year pass")
  if each(false, true) { tab.reload() }
  expect marked(tab) == [:tinhollow] and not tab.screen().contains("Nan")
  expect (tab.attribute(css("#tinhollow"), "aria-label") else "").starts_with(
    "Tinhollow, a friend, with a forger. Arrest the forger."
  )
  expect tab.count(css(".destination .forger-mark")) == 1
  expect text_of(tab, "#about-tinhollow .forger-mark") == "Forger"
  expect text_of(tab, "#about-tinhollow .need") == "Arrest the forger"

  tab.click("Stay in Tinhollow")
  expect text_of(tab, ".forgery p") == "Forger He’s here, copying the penny of 1501."
  expect tab.count(css(".forgery .issue-1")) == 1 and not tab.screen().contains("Nan")
}

test "a truth names only one forger, who may be in another town" {
  tab = open_reign(7, moves_to_fleecing())
  tab.click("Approach the weaver")
  expect text_of(tab, ".gossip b") == "Saltmouth" and tab.count(css(".forgery")) == 0
  tab.click("Let the year pass")
  expect marked(tab) == [:saltmouth]
  expect text_of(tab, "#about-saltmouth .need") == "Overhear the truth"
  tab.click("Ride to Saltmouth")
  expect text_of(tab, ".forgery p").ends_with("copying the penny of 1501.")
}

test "with no forger to name, a truth is only a truth" {
  tab = open_reign(7, [pages.true_penny, :travel(:saltmouth), :approach(:earner)])
  expect tab.count(css(".outcome.won")) == 1 and tab.count(css(".outcome p")) == 2
}

test "every town's gossip says where the forger is, and no forger's tale names Nan" {
  for town in Town.all {
    tale = forgers.in_town(town)
    expect forgers.gossip(town).contains(town.title)
    expect not [forgers.gossip(town), tale.setting, tale.won, tale.lost].any(
      it => it.contains("Nan")
    )
  }
}

// She has heard the widow in 1508, and come back to Tinhollow each year until this one.
fn open_in_tinhollow(year: Int) -> BrowserTab {
  moves = moves_of(
    7,
    reign => visitor(reign, :tinhollow),
    until: reign => has_arrived(reign, year),
    opening: moves_to_tinhollow() + [Move.approach(:hoarder)],
  )

  open_reign(7, moves)
}

test "the miner knows her, the forger is taken, and she's told what will be struck as what" {
  tab = open_in_tinhollow(1509)
  expect tab.count(role(:tab)) == 0 and not tab.is_visible("Approach the miner")
  tab.click("Order the miner to arrest him")
  if each(false, true) { tab.reload() }
  expect [1, 2, 3].map(
    place => tab.attribute(css(".purse li:nth-child({place}) .penny"), "aria-label") else ""
  ) == ["The penny of 1501", "The penny of 1501", "The penny of 1506"]
  expect text_of(tab, ".outcome h3") == "Recognized, and the forger is taken"
  expect text_of(tab, ".speech").contains("Wind him up in the bucket")
  expect text_of(tab, ".reward") == "+20 renown. Tinhollow is your friend."
  expect text_of(tab, ".restrike p")
    == "At the year’s end, the town’s 462 pennies of 1501 will be struck again as the penny of 1506."
  expect standing(tab)[3] == "50" and not tab.screen().contains("Nan")
  expect (tab.stored(:local, "penny") else "").contains(
    `{"travel":"tinhollow"},{"arrest":"earner"}]`
  )
  tab.click("Let the year pass")
  expect standing(tab)[0] == "1510" and tab.count(css(".forger-mark")) == 0
}

test "where there's no errand, she may leave the forger be" {
  tab = open_in_tinhollow(1509)
  tab.click("Let the year pass")
  expect standing(tab)[0] == "1510" and standing(tab)[3] == "30" and marked(tab) == [:tinhollow]
}

test "in a claimed town she chooses between Nan and the forger, and an arrest leaves the claim" {
  tab = open_in_tinhollow(1511)
  expect tab.texts(role(:tab)) == ["Face the impostor", "Arrest the forger"]
  expect text_of(tab, "[aria-selected=true]") == "Face the impostor"
  expect tab.is_visible("Approach the carter") and not tab.is_visible("Let the year pass")
  glimpsed = tab.texts(css(".seen b"))

  tab.click("Arrest the forger")
  expect text_of(tab, "[aria-selected=true]") == "Arrest the forger"
  expect text_of(tab, ".setting").starts_with("The forger is down Number Three shaft")
  expect text_of(tab, ".waiting")
    == "This takes your year, and leaves Nan Simnel’s claim unanswered."
  expect tab.texts(css(".seen b")) == glimpsed and not tab.is_visible("Approach the carter")
  tab.click("Order the carter to arrest him")
  expect text_of(tab, ".reward") == "+20 renown. Tinhollow is your friend."
    and standing(tab)[3] == "50"
  tab.click("Let the year pass")
  expect tab.count(css("#tinhollow .dispute")) == 1 and tab.count(css("#tinhollow .friend")) == 1
}

test "scattering first doesn't change what she's about to try" {
  tab = open_in_tinhollow(1511)
  tab.click("Arrest the forger")
  tab.click("Scatter them here")
  expect text_of(tab, "[aria-selected=true]") == "Arrest the forger"
  expect tab.is_visible("Order the carter to arrest him")
}

test "a forger may copy her mother's penny, and after a reload his town opens on its errand" {
  tab = open_reign(7, moves_to_tinhollow(portrait: Face.even(20)))
  expect text_of(tab, ".forgery p").ends_with("copying the penny of 1488.")
  expect tab.attribute(css(".forgery .penny"), "aria-label") == "Your mother’s penny"
  tab.click("Arrest the forger")
  expect text_of(tab, "[aria-selected=true]") == "Arrest the forger"
  tab.reload()
  expect text_of(tab, "[aria-selected=true]") == "Overhear the truth"
}

test "a goddess is ignored, and the errand is still there the next year" {
  tab = open_reign(7, moves_to_fleecing() + [Move.approach(:earner), :ride_on, :travel(:saltmouth)])
  tab.click("Arrest the forger")
  expect text_of(tab, ".waiting") == "This takes your year, and leaves the town’s errand untried."
  tab.click("Order the fishwife to arrest him")
  expect text_of(tab, ".outcome h3") == "Taken for nobody, and the forger works on"
  expect text_of(tab, ".speech").contains("he says you’re nothing like")
  expect standing(tab)[3] == "113" and tab.count(css(".restrike")) == 0

  click_through(tab, ["Let the year pass", "Stay in Saltmouth", "Approach the fishwife"])

  expect text_of(tab, ".reward") == "+10 renown. Saltmouth is your friend."
  expect text_of(tab, ".gossip b") == "Tinhollow"

  click_through(tab, ["Let the year pass", "Stay in Saltmouth", "Order the fishwife to arrest him"])

  expect text_of(tab, ".reward") == "Saltmouth is not your friend." and standing(tab)[3] == "123"
}

test "if he was copying the penny that's most like her, she's told that nothing will change" {
  // Both of her pennies have the same face, so the older is most like her and most like Nan.
  moves = moves_to_tinhollow().map(move => if move is :strike(_) { pages.true_penny } else { move })
  tab = open_reign(7, moves + [Move.approach(:hoarder), :ride_on, :travel(:tinhollow)])
  tab.click("Order the miner to arrest him")
  expect text_of(tab, ".restrike p")
    == "He was copying the penny of 1501. No other here is more like you, so nothing will be struck again."
}

test "a save that arrests a forger whom she hadn't heard of plays on without that, under the notice" {
  tab = open_reign(7, moves_to_tinhollow() + [Move.arrest(:earner)])
  expect tab.has_text(role(:alert), "may not be as you played it")
    and tab.is_visible("Approach the widow")
}

test "on the narrowest phone, the choice and the arrest fit" {
  set_time_limit(2m)
  tab = open_in_tinhollow(1511)
  tab.resize(320, 568)
  for step in ["Arrest the forger", "Order the carter to arrest him", "Let the year pass"] {
    expect not tab.overflows_horizontally(css("html, .panel, [role=tablist], .news"))
    tab.click(step)
  }
}

test "a queen who overhears nothing is shown no forger until the verdict, and then all six" {
  set_time_limit(2m)
  tab = open_reign(7)
  for move in moves_of(7, homebody) {
    expect not tab.screen().lower_ascii().contains("forg")
      and tab.count(css(".forger-mark, .arrest")) == 0
    expect standing(tab)[0] >= "1511" or not tab.screen().contains("Nan")
    tab.click(match move {
      :travel(_) => "Stay in Crownbridge"
      :approach(_) => "Approach the laundress"
      else => css("main .primary")
    })
  }

  expect text_of(tab, ".verdict") == "Nan Simnel takes the crown, 8 to 1"
    and standing(tab)[3] == "50"
  expect tab.texts(css(".reckoning li"))
    == ["Crownbridge", "Saltmouth", "Barleywick", "Fleecing", "Tinhollow", "High Cold"].map(
      town => "At large in {town}"
    )
}

test "a town that was claimed twice has one forger at the end" {
  tab = open_reign(10, moves_of(10, homebody))
  expect tab.texts(css(".reckoning li"))
    == ["Fleecing", "Nunsford", "Tinhollow", "Ravenscar"].map(town => "At large in {town}")
}

test "the ending says where a forger was caught, and counts the arrest among her travels" {
  // She catches Tinhollow's forger in 1509, and never leaves the town.
  moves = moves_of(
    7,
    it => if it.stage == :on_the_road { :travel(:tinhollow) } else { seeker(it) },
    opening: moves_to_tinhollow()
      + [Move.approach(:hoarder), :ride_on, :travel(:tinhollow), :arrest(:earner)],
  )

  tab = open_reign(7, moves)
  expect tab.texts(css(".caught")) == ["Caught in Tinhollow, 1509"]
    and tab.count(css(".at-large")) == 5
  reign = Reign.replay(7, moves)
  errands = reign.encounters.filter(it => it.purpose != :arrest).sum(it => it.renown())
  expect tab.texts(css(".figures dd"))[1] == "+{errands + 20}"
}

test "the rules explain forgers, without naming Nan" {
  tab = open_reign(7)
  tab.click("Rules")
  rules = text_of(tab, ".help")
  expect rules.contains("Arrest a forger by being recognized in his town, for 20 renown.")
  expect rules.contains("makes 150 copies") and not rules.contains("Nan")
}
