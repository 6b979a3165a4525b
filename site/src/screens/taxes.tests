import test_tabs { BrowserTab, css }
import ../pages { click_through, open_reign, standing, text_of, true_penny }
import ../rules/players { fair_player, has_arrived, moves_of, moves_to_tinhollow, seeker, visitor }
import ../rules/realm { Town }
import ../rules/reign { Reign }

with test_tabs

fn mentions_taxes(tab: BrowserTab) -> Bool { tab.screen().lower_ascii().contains("tax") }

fn has_empty_chest(tab: BrowserTab) -> Bool {
  text_of(tab, ".chest p").starts_with("Your chest is empty.")
}

// She has spent 1501 and 1506 in Saltmouth and the rest in Fleecing, where she has just come again.
fn open_in_fleecing(year: Int) -> BrowserTab {
  moves = moves_of(
    7,
    reign => visitor(reign, if reign.year() is 1501 | 1506 { :saltmouth } else { :fleecing }),
    until: reign => has_arrived(reign, year),
  )

  open_reign(7, moves)
}

test "Fleecing obeys her and pays, and the pennies are in her chest the next year" {
  tab = open_reign(7, [true_penny, :travel(:saltmouth), :approach(:earner)])
  expect not mentions_taxes(tab)
  tab.click("Let the year pass")
  expect has_empty_chest(tab)
  click_through(tab, ["Ride to Fleecing", "Approach the weaver"])
  if each(false, true) { tab.reload() }
  expect text_of(tab, ".reward") == "+10 renown. Fleecing is your friend."
  expect tab.texts(css(".taxes p")) == [
    "“Shear away, Majesty. It grows back, and we only bleat a little.”",
    "The reeve pays the town’s taxes: 600 pennies of 1501, 100% like you. You can scatter them from next year on.",
  ]
  expect tab.attribute(css(".taxes .penny"), "aria-label") == "The penny of 1501"
  expect mentions_taxes(tab) and standing(tab)[3] == "20"
  expect tab.texts(css("main button")) == ["Let the year pass"]
  tab.click("Let the year pass")
  expect text_of(tab, ".chest p").starts_with("Your chest holds 600 pennies of 1501")
}

test "she scatters Fleecing's taxes in Tinhollow, which pays her again" {
  tab = open_in_fleecing(1502)
  click_through(tab, ["Approach the weaver", "Let the year pass", "Ride to Tinhollow"])
  expect text_of(tab, ".local-money b") == "3 in 100"
  tab.click("Scatter them here")
  expect text_of(tab, ".local-money b") == "67 in 100"
  tab.click("Approach the miner")
  expect text_of(tab, ".payment").contains("600 pennies of 1501") and standing(tab)[3] == "30"
  tab.click("Let the year pass")
  expect text_of(tab, "#high_cold small") == "14 in 100 like you"
}

test "nothing is said of taxes when she's ignored" {
  tab = open_reign(7, [true_penny, :travel(:fleecing), :approach(:earner)])
  expect text_of(tab, ".outcome h3") == "Taken for nobody, and ignored" and not mentions_taxes(tab)
  tab.click("Let the year pass")
  expect has_empty_chest(tab)
}

test "nothing is said of taxes when her chest isn't empty" {
  tab = open_in_fleecing(1507)
  tab.click("Approach the weaver")
  expect text_of(tab, ".outcome h3") == "Recognized, and obeyed" and not mentions_taxes(tab)
  expect standing(tab)[3] == "30"
  tab.click("Let the year pass")
  expect text_of(tab, ".chest p").starts_with("Your chest holds 600 pennies of 1501")
}

test "if she scatters first, she's paid in the newest penny" {
  tab = open_in_fleecing(1507)
  click_through(tab, ["Scatter them here", "Approach the weaver"])
  expect text_of(tab, ".payment p")
    == "The reeve pays the town’s taxes: 600 pennies of 1506, 97% like you. You can scatter them from next year on."
}

test "she's told why she isn't paid in a penny that's still on its way" {
  tab = open_in_fleecing(1505)
  click_through(tab, [
    "Let the year pass", "Strike this penny", "Stay in Fleecing", "Scatter them here",
  ])
  tab.click("Approach the weaver")
  expect text_of(tab, ".payment p")
    == "The reeve pays the town’s taxes: 600 pennies of 1501, 93% like you. You can scatter them from next year on. The penny of 1506 hasn’t come this far yet."
  expect tab.attribute(css(".taxes .penny"), "aria-label") == "The penny of 1501"
}

test "in High Cold, it's plain that the pennies to scatter are those that she was paid" {
  moves = moves_of(
    7,
    reign => visitor(reign, match reign.year() {
      1501..=1504 => :saltmouth
      1505 | 1506 => :fleecing
      1507 => :tinhollow
      else => :high_cold
    }),
    until: reign => has_arrived(reign, 1508),
  )

  tab = open_reign(7, moves + [:scatter, :approach(:earner)])
  expect text_of(tab, ".payment p")
    == "The reeve pays the town’s taxes: 600 pennies of 1501, 89% like you. You can scatter them from next year on. The penny of 1506 hasn’t come this far yet."
}

test "at every payment, the last penny named before “them” is the one that's then in her chest" {
  set_time_limit(2m)
  var in_older_pennies = 0
  for seed in u32(0)..8 {
    // She scatters whatever she has, so that there's room for taxes.
    moves = moves_of(
      seed,
      it => if it.allows(:scatter) { :scatter } else { seeker(it) },
      until: it => it.year() == 1530,
    )

    var reign = Reign(seed)
    for place, move in moves {
      reign.play(move)
      some(:taxes(coin)) = reign.news() else continue
      if coin != reign.money.newest() { in_older_pennies += 1 }
      tab = open_reign(seed, moves[..place + 1])
      (before, promise) = text_of(tab, ".payment p").cut_text("scatter them")
      expect promise is not none
      expect before.split_text(" of ").list().last()?.starts_with("{coin.year}") == true
      tab.close()
    }
  }

  expect in_older_pennies > 0
}

test "nothing is said of taxes for a truth, an arrest or a witness who backs her" {
  tab = open_reign(7, moves_to_tinhollow())
  (pass, stay) = ("Let the year pass", "Stay in Tinhollow")
  meetings: List<List<Str>> = [
    ["Scatter them here", "Approach the widow"],
    [stay, "Order the miner to arrest him"],
    [stay, pass, "Strike this penny", stay, "Approach the miner"],
  ]

  for steps in meetings {
    click_through(tab, steps)
    expect tab.count(css(".outcome.won")) == 1 and not mentions_taxes(tab)
    tab.click(pass)
    expect has_empty_chest(tab)
  }

  expect standing(tab)[0] == "1512" and standing(tab)[3] == "70"
}

test "in the last year, she isn't promised another to scatter them in" {
  moves =
    moves_of(2, it => fair_player(it, true), until: it => it.year() == 1530 and it.stage == :met)
  expect text_of(open_reign(2, moves), ".payment p").ends_with("% like you.")
}

test "each town's reeve has a line of his own, which gives away neither Nan nor a forger" {
  lines = Town.all.map(town => Text(reeve(town)))
  expect Set.of(lines).size == 9
  expect not lines.any(line => line.contains("Nan") or line.contains("forg"))
}

test "the empty chest's hint and the rules both mention taxes" {
  tab = open_reign(7, [true_penny])
  expect text_of(tab, ".chest p")
    == "Your chest is empty. A year in Crownbridge fills it with the newest penny. Or give an order, and a town that obeys will fill it with taxes."
  tab.click("Rules")
  expect text_of(tab, ".help")
    .contains("If it’s empty when you give an order and are obeyed, the town fills it with taxes")
}

test "on the narrowest phone, the taxes fit" {
  set_time_limit(2m)
  tab = open_in_fleecing(1502)
  tab.resize(320, 568)
  tab.click("Approach the weaver")
  expect tab.count(css(".taxes")) == 1 and not tab.overflows_horizontally(css("html, .taxes"))
}
