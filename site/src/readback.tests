// Plays reigns through the page's own controls, beside the same reign in the rules, and reads every
// screen back. The claims stop at the rules, so this is what ties the pictures and buttons to them.
import random
import test_tabs { BrowserTab, css }
import ./art/curves
import ./pages { figures, open_reign, standing, text_of }
import ./rules/coinage { Coin }
import ./rules/encounter { Encounter, Purpose }
import ./rules/face { Face, Feature, likeness }
import ./rules/forgery
import ./rules/outlook
import ./rules/purse { Habit }
import ./rules/realm { Town, roads }
import ./rules/reign { Move, Reign }

with test_tabs

test "every screen shows the reign as the rules have it, and every control makes its own move" {
  set_time_limit(4m)
  seed: u32 = each(1, 2)
  var reign = Reign(seed), rng = random.new(seed), was_paid = false
  tab = open_reign(seed)
  while reign.stage != :ended {
    expect standing(tab) == [
      "{reign.year()}",
      "{reign.year() - 1471}",
      "{reign.friends.size} of 9",
      "{reign.renown().total()}".replace("-", "−"),
    ]
    if reign.year() >= 1526 { expect not tab.screen().contains("next penny") }
    move = match reign.stage {
      :minting => sit(tab, reign, edit rng)
      :on_the_road => ride(tab, reign, edit rng)
      :in_town => visit(tab, reign, edit rng)
      :met => leave(tab, reign)
      :at_assize | :ended => hear(tab, reign)
    }

    reign.play(move)
    if reign.news() is some(:taxes(_)) { was_paid = true }
  }

  // The first reign has to show taxes, and the second both ways that an arrest can go.
  arrests = reign.encounters.filter(it => it.purpose == :arrest).map(it => it.outcome())
  expect seed == 2 or was_paid
  expect seed == 1 or (arrests.has(:won) and arrests.has(:lost))

  expect tab.count(css(".caught")) == arrests.count(it => it == :won)
  expect tab.texts(css(".at-large")) == reign.forgers_at_large().map(it => "At large in {it.title}")
  for place, coin in reign.own_coins() {
    expect_face(tab, ".cabinet li:nth-child({place + 1}) .cameo", reign.fortune.queen_in(coin.year))
    expect_penny(tab, ".cabinet li:nth-child({place + 1})", coin)
  }
}

// Each of these reads one screen, presses something on it, and returns the move that should make.

fn sit(tab: BrowserTab, reign: Reign, edit rng: random.Rng) -> Move {
  portrait = reign.queen()
    .retouched(Feature.all[reign.money.issues.size % 5], 20)
    .retouched(Feature.all[rng.below(5)], rng.below(4))
  for feature in Feature.all { tab.type(feature.label, "{portrait.wear(feature)}") }
  expect_face(tab, ".mirror", reign.queen())
  expect_penny(tab, ".die", Coin { number: reign.money.issues.size, year: reign.year(), portrait })
  expect tab.count(css(".bar")) == 1532 - reign.year()
  tab.click("Strike this penny")
  :strike(portrait)
}

fn ride(tab: BrowserTab, reign: Reign, edit rng: random.Rng) -> Move {
  expect_face(tab, "#{reign.town.name} .here", reign.queen())
  expect_face(tab, ".you", reign.queen())
  expect_chest(tab, reign)
  expect figures(tab, ".issues strong")
    == reign.money.issues.map(issue => Int(likeness(issue.coin.portrait, reign.queen())))
  for place, issue in reign.money.issues {
    expect_penny(tab, ".issues li:nth-child({place + 1})", issue.coin)
  }

  expect tab.texts(css(".plaque small"))
    == Town.all.map(town => "{share(reign, town)} in 100 like you")

  // The towns take turns to be read in full, which keeps the test quick.
  for town in Town.all.filter(it => Int(it) % 3 == reign.year() % 3) {
    expect_marker(tab, reign, town)
  }

  // The newest penny is only drawn on a road that it has reached.
  newest = reign.money.issues[reign.money.issues.size - 1].spread
  expect tab.count(css(".traffic"))
    == roads.count(road => newest.at(road.from) + newest.at(road.to) > 0)

  choices = Town.all.filter(town => reign.allows(:travel(town)))
  expect tab.count(css(".marker:enabled")) == choices.size
  expect tab.texts(css(".destination b")) == choices.map(town => "{share(reign, town)} in 100")
  for choice in choices {
    expect tab.count(css("#about-{choice.name} .forger-mark"))
      == Int(reign.known_forgers.has(choice))
  }

  town = choices[rng.below(choices.size)]
  tab.click(
    if rng.chance(0.5) {
      css("#{town.name}")
    } else if town == reign.town {
      "Stay in {town.title}"
    } else {
      "Ride to {town.title}"
    }
  )
  :travel(town)
}

fn visit(tab: BrowserTab, reign: Reign, edit rng: random.Rng) -> Move {
  expect text_of(tab, "h2") == "{reign.town.title}, {reign.year()}"
  expect text_of(tab, ".local-money b") == "{share(reign, reign.town)} in 100"
  expect_till(tab, ".local-money", reign, reign.town)
  expect_face(tab, ".faces .cameo:first-child", reign.queen())
  expect_chest(tab, reign)
  expect_forgery(tab, reign)
  if reign.chest is not none and rng.chance(0.25) {
    tab.click("Scatter them here")
    return :scatter
  }

  is_arresting = reign.known_forgers.has(reign.town) and rng.chance(0.6)
  if is_arresting and reign.errands.has(reign.town) { tab.click("Arrest the forger") }
  chosen: Purpose? = if is_arresting { :arrest } else { reign.errands.get(reign.town) }
  purpose = chosen else {
    tab.click("Let the year pass")
    return :ride_on
  }

  // A penny glows if she'd be known by it, except in a dispute, where that counts for nothing.
  glimpsed = Habit.all.map(habit => reign.meeting(reign.town, purpose, habit).purse.coins[0])
  passing = glimpsed.count(coin => likeness(coin.portrait, reign.queen()) >= 80)
  expect tab.count(css(".passes")) == if purpose == :dispute { 0 } else { passing }

  for place, habit in Habit.all {
    candidate = ".candidate:nth-of-type({place + 1})"
    expect text_of(tab, "{candidate} .hint") == habit.label
    expect_penny(tab, candidate, glimpsed[place])
  }

  place = rng.below(3)
  tab.click(css(".candidate:nth-of-type({place + 1})"))
  if is_arresting { :arrest(Habit.all[place]) } else { :approach(Habit.all[place]) }
}

fn leave(tab: BrowserTab, reign: Reign) -> Move {
  expect_encounter(tab, reign.encounters[reign.encounters.size - 1])
  expect_forgery(tab, reign)
  news = reign.news()
  expect tab.count(css(".gossip")) == Int(news is some(:gossip(_)))
  expect tab.count(css(".restrike")) == Int(news is some(:restrike(_)))
  expect tab.count(css(".taxes")) == Int(news is some(:taxes(_)))
  match news {
    some(:gossip(town)) => expect text_of(tab, ".gossip b") == town.title
    some(:restrike(restrike)) => {
      expect_penny(tab, ".restrike .penny:first-child", restrike.from)
      expect_penny(tab, ".restrike .penny:last-child", restrike.to)
    }
    some(:taxes(coin)) => {
      expect_penny(tab, ".taxes", coin)
      expect text_of(tab, ".payment p")
        .contains("600 pennies of {coin.year}, {likeness(coin.portrait, reign.queen())}% like you.")
    }
    none => {}
  }

  tab.click("Let the year pass")
  :ride_on
}

fn hear(tab: BrowserTab, reign: Reign) -> Move {
  if reign.witnesses.last() is some(witness) { expect_encounter(tab, witness) }
  town = Town.all.get(reign.witnesses.size) else {
    tab.click("Hear the verdict")
    return :hear_verdict
  }

  tab.click("Call {town.title}")
  :call_witness
}

fn expect_encounter(tab: BrowserTab, encounter: Encounter) {
  is_dispute = encounter.purpose == :dispute
  expect_face(tab, ".claimant:first-child", encounter.queen)
  if is_dispute {
    expect_face(tab, ".claimant:nth-child(2)", encounter.impostor)
  }

  expect tab.count(css(".outcome.{encounter.outcome().name}")) == 1
  expect tab.count(css(".purse li")) == 3
  for place, coin in encounter.purse.coins {
    item = ".purse li:nth-child({place + 1})"
    yours = likeness(coin.portrait, encounter.queen)
    expect_penny(tab, item, coin)
    expect text_of(tab, "{item} .yours") == "{yours}% you"
    expect tab.count(css("{item}.passes")) == Int(yours >= 80 and not is_dispute)
    if is_dispute {
      expect text_of(tab, "{item} .hers") == "{likeness(coin.portrait, encounter.impostor)}% Nan"
    }
  }
}

fn expect_marker(tab: BrowserTab, reign: Reign, town: Town) {
  marker = "#{town.name}"
  expect_till(tab, marker, reign, town)
  expect tab.count(css("{marker} .forger-mark")) == Int(reign.known_forgers.has(town))
  expect tab.count(css("{marker} .friend")) == Int(reign.friends.has(town))
  if reign.errands.get(town) is some(errand) {
    expect tab.count(css("{marker} .purpose.{errand.name}")) == 1
  } else {
    expect tab.count(css("{marker} .purpose")) == 0
  }
}

fn expect_forgery(tab: BrowserTab, reign: Reign) {
  expect tab.count(css(".forgery")) == Int(reign.known_forgers.has(reign.town))
  if reign.known_forgers.has(reign.town) {
    coin = forgery.most_like(reign.money, reign.town, reign.impostor())
    expect_penny(tab, ".forgery", coin)
    expect text_of(tab, ".forgery p").ends_with("the penny of {coin.year}.")
  }
}

fn expect_chest(tab: BrowserTab, reign: Reign) {
  number = reign.chest else {
    expect text_of(tab, ".chest p").starts_with("Your chest is empty.")
    return
  }

  coin = reign.money.issues[number].coin
  expect_penny(tab, ".chest", coin)
  expect text_of(tab, ".chest p")
    == "Your chest holds 600 pennies of {coin.year}, {likeness(coin.portrait, reign.queen())}% like you."
}

// A till has an arc for each issue that's in the town and no other, around its commonest penny.
fn expect_till(tab: BrowserTab, within: Str, reign: Reign, town: Town) {
  counts = reign.money.issues.map(issue => issue.spread.at(town))
  for number, count in counts {
    expect tab.count(css("{within} .arc.issue-{number}")) == Int(count > 0)
  }

  expect_penny(tab, "{within} .till", outlook.commonest_coin(reign.money, town))
}

fn expect_penny(tab: BrowserTab, within: Str, coin: Coin) {
  expect_face(tab, "{within} .metal.issue-{coin.number}", coin.portrait)
}

// The outline has the nose, the mouth and the chin.
fn expect_face(tab: BrowserTab, within: Str, face: Face) {
  expect tab.attribute(css("{within} .head"), "d") == curves.outline(face)
  expect tab.attribute(css("{within} .white"), "d") == curves.eye(face.eyes)
  expect (tab.attribute(css("{within} .portrait"), "style") else "").contains(" {face.hair * 5}%")
}

// The percentage of a town's pennies that pass for the queen, which is 0 or 100 only if that's
// exact.
fn share(reign: Reign, town: Town) -> Int {
  var like = 0, all = 0
  for issue in reign.money.issues {
    all += issue.spread.at(town)
    if likeness(issue.coin.portrait, reign.queen()) >= 80 { like += issue.spread.at(town) }
  }

  nearest = (200 * like + all) / (2 * all)
  if 0 < like < all { nearest.clamp(1, 99) } else { nearest }
}
