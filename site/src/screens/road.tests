import test_tabs { BrowserTab, css, wait }
import ../pages { open_reign, text_of, true_penny }
import ../rules/realm

with test_tabs

test "a new penny is only in the capital, so only there does the money look like her" {
  tab = open_reign(7, [true_penny])

  // The capital has 550 new pennies and 150 old ones.
  expect tab.texts(css(".plaque small"))
    == ["79 in 100 like you"] + List<Text>.filled(8, "0 in 100 like you")
  expect tab.attribute(css("#crownbridge .arc.issue-1"), "stroke-dasharray") == "78.6 100"
  expect tab.attribute(css("#crownbridge .arc.issue-1"), "transform") == "rotate(-12.9)"
  expect tab.texts(css(".destination b")) == ["79 in 100", "0 in 100", "0 in 100", "0 in 100"]
  expect tab.count(css(".marker .metal.issue-1")) == 1
    and tab.count(css(".marker .metal.issue-0")) == 8
  expect tab.texts(css(".issues strong")) == ["49%", "100%"]
  expect tab.count(css(".traffic")) == 3
  expect text_of(tab, ".deadline") == "5 years until the next penny."
}

test "a year later it has reached the next towns, and no others" {
  tab = open_reign(7, [true_penny, :travel(:saltmouth), :approach(:earner), :ride_on])

  // Saltmouth has 132 new pennies among 396, and so have the other two.
  expect tab.texts(css(".plaque small"))[1..]
    == List<Text>.filled(3, "33 in 100 like you") + List<Text>.filled(5, "0 in 100 like you")
  expect tab.texts(css(".destination strong")) == ["Crownbridge", "Stay in Saltmouth", "Fleecing"]
  expect tab.texts(css(".destination .need"))
    == ["Give an order", "Nothing more to do", "Give an order"]
  expect tab.count(css("#saltmouth .here")) == 1
}

test "only towns along a road can be chosen on the map" {
  tab = open_reign(7, [true_penny])
  expect tab.count(css(".marker:enabled")) == 4 and tab.is_disabled(css("#high_cold"))
}

test "the impostor's town is marked, and each penny is measured against her too" {
  tab = pages.open_played(7, 0, reign => reign.year() == 1511 and reign.stage == :on_the_road)
  expect tab.count(css(".marker .dispute")) == 1 and tab.count(css("#tinhollow .dispute")) == 1
  expect tab.texts(css(".issues strong")) == ["67%", "82%", "89%", "100%"]
  expect tab.texts(css(".issues .hers")) == ["35%", "86%", "79%", "68%"]
}

test "the last years count down to the assize" {
  tab = pages.open_played(7, 0, reign => reign.year() == 1530)
  expect text_of(tab, ".deadline") == "1 year until the Great Assize."
}

test "each road is drawn once, from one of its towns to the other" {
  tab = open_reign(7, [true_penny])
  expect tab.count(css(".landscape .road")) == realm.roads.size
  for road in realm.roads {
    ((x, y), (end_x, end_y)) = (landscape.position(road.from), landscape.position(road.to))
    expect tab.count(css(".road.{road.grade.name}[d^='M {x} {y} '][d$=' {end_x} {end_y}']")) == 1
  }
}

test "after the last penny, the impostor has to be answered by the assize" {
  (year, event) = each((1525, "the next penny"), (1527, "the Great Assize"))
  tab = pages.open_played(7, 0, reign => reign.year() == year)
  expect text_of(tab, ".realm .hers")
    == "Leave the impostor unanswered until {event}, and you lose that town."
}

// The towns that are drawn larger than High Cold, where she can't ride.
fn enlarged(tab: BrowserTab) -> List<Town> {
  wait(1s)
  usual = tab.bounding_box(css("#high_cold")).width
  Town.all.filter(town => tab.bounding_box(css("#{town.name}")).width > usual + 1.0)
}

test "pointing at a town in the list enlarges it on the map, until the pointer leaves" {
  tab = open_reign(7, [true_penny])
  tab.resize(1280, 800)
  tab.hover("Ride to Fleecing")
  expect enlarged(tab) == [:fleecing]
  tab.hover(css("h2"))
  expect enlarged(tab).is_empty()
}
