// With seed 7, the queen's hair, eyes, nose, mouth and chin go from 4, 2, 4, 4 and 4 in 1501 to 19,
// 13, 13, 16 and 14 in 1531. Mouths are in fashion at the first issue.
import random
import test_tabs { BrowserTab, css }
import ../pages { open_reign, standing, stored, text_of }

with test_tabs

test "the die starts as the truth, which lasts for eleven years" {
  tab = open_reign(7)
  expect Feature.all.map(feature => tab.value(feature.label)) == ["4", "2", "4", "4", "4"]
  expect tab.texts(css(".figures dd")) == ["100%", "+0"]
  expect text_of(tab, ".prospects figcaption") == "People will know you by it from 1501 to 1512."
  expect tab.count(css(".bar")) == 31 and tab.count(css(".bar.passes")) == 12
}

test "flattery pays at once, and wears out sooner" {
  tab = open_reign(7)
  tab.click("A goddess")
  expect tab.texts(css(".figures dd")) == ["82%", "+22"]
  expect text_of(tab, ".prospects figcaption") == "People will know you by it from 1501 to 1503."
  tab.click("Strike this penny")
  expect standing(tab) == ["1501", "30", "0 of 9", "22"]
}

test "a gallant portrait takes about half the wear off every feature" {
  tab = open_reign(7)
  tab.click("Gallantly")
  expect Feature.all.map(feature => tab.value(feature.label)) == ["2", "1", "2", "2", "2"]
  expect tab.texts(css(".figures dd")) == ["91%", "+11"]
  expect text_of(tab, ".prospects figcaption") == "People will know you by it from 1501 to 1508."
}

test "the mint names a year that passes by itself, after a gap or alone" {
  (hair, likeness, delight, years) =
    each(("0", "91%", "−1", "from 1501 to 1510 and in 1512"), ("20", "79%", "−21", "in 1503"))
  tab = open_reign(7)
  tab.type("Hair", hair)
  tab.type("Eyes", "7")
  expect tab.texts(css(".figures dd")) == [likeness, delight]
  expect text_of(tab, ".prospects figcaption") == "People will know you by it {years}."
}

test "a slider redraws the penny, and leaves the mirror alone" {
  tab = open_reign(7)
  tab.type("Nose", "20")
  tab.type("Mouth", "1")
  expect tab.texts(css(".change")) == ["true", "true", "16 older", "3 younger", "true"]
  expect tab.texts(css(".figures dd")) == ["81%", "−10"]

  truth = Face { hair: 4, eyes: 2, nose: 4, mouth: 4, chin: 4 }
  expect tab.attribute(css(".mirror .head"), "d") == curves.outline(truth)
  expect tab.attribute(css(".die .head"), "d")
    == curves.outline(Face { ..truth, nose: 20, mouth: 1 })
}

test "a penny that will never be like her says so" {
  tab = open_reign(7)
  tab.type("Nose", "20")
  tab.type("Chin", "20")
  tab.type("Hair", "0")
  expect text_of(tab, ".prospects figcaption") == "Nobody will ever know you by this penny."
}

test "from the third issue, the mint says how like the impostor a penny would be" {
  expect pages.open_played(7, 0, reign => reign.year() == 1506).count(css(".rival")) == 0

  // In 1511 the queen's features are 9, 5, 7, 8 and 7, and the impostor's are 1, 1, 1, 1 and 0.
  tab = pages.open_played(7, 0, reign => reign.year() == 1511)
  expect text_of(tab, ".rival b") == "68%"
  tab.click("A goddess")
  expect text_of(tab, ".rival b") == "96%" and text_of(tab, ".likeness") == "64%"
}

test "the mint reports a friend that was left to the impostor" {
  // This player is the friend of every town in 1525, but never answers the impostor in High Cold.
  before = pages.open_played(7, 20, reign => reign.year() == 1525)
  expect before.count(css("#high_cold .dispute")) == 1 and standing(before)[2] == "9 of 9"

  tab = pages.open_played(7, 20, reign => reign.year() == 1526)
  expect text_of(tab, ".desertions")
    == "You left Nan Simnel unanswered, and lost the friendship of High Cold."
  expect standing(tab)[2] == "8 of 9"
}

test "a half-made portrait outlasts a reload" {
  tab = open_reign(7)
  tab.type("Nose", "20")
  tab.type("Mouth", "1")
  tab.reload()
  expect Feature.all.map(feature => tab.value(feature.label)) == ["4", "2", "20", "1", "4"]
}

test "each sitting starts from the truth, whatever was struck at the last" {
  tab = open_reign(7)
  tab.click("A goddess")
  while standing(tab)[0] != "1506" { pages.move_on(tab) }
  expect tab.texts(css(".figures dd")) == ["100%", "+0"]
}

fn scrolled(tab: BrowserTab) -> F64 { -tab.bounding_box(css(".top-bar")).y }

test "a swipe up from the Hair slider scrolls the page, and leaves the portrait alone" {
  tab = open_reign(7, on_phone: true)
  x = tab.bounding_box("Hair").width * 0.9
  tab.finger_down("Hair", x, 13.0)
  tab.finger_move("Hair", x, 13.0 - 300.0)
  tab.finger_up()
  expect scrolled(tab) > 200.0
  if each(false, true) { tab.reload() }
  expect tab.value("Hair") == "4" and tab.texts(css(".figures dd")) == ["100%", "+0"]
}

test "a tap on a slider sets it" {
  tab = open_reign(7, on_phone: true)
  tab.finger_down("Hair", tab.bounding_box("Hair").width * 0.9, 13.0)
  tab.finger_up()
  if each(false, true) { tab.reload() }
  expect tab.value("Hair") == "18" and tab.texts(css(".figures dd")) == ["86%", "−14"]
}

test "a sideways drag redraws and saves the penny as it goes, by finger or by mouse" {
  tab = open_reign(7, on_phone: true)
  width = tab.bounding_box("Hair").width
  knob = 9.0 + (width - 18.0) * 0.2
  if each(true, false) {
    tab.finger_down("Hair", knob, 13.0)
    tab.finger_move("Hair", width / 2.0, 20.0)
    expect stored(tab)?.portrait?.hair == 10 and text_of(tab, ".likeness") == "94%"
    tab.finger_move("Hair", width, -80.0)
    tab.finger_up()
  } else {
    tab.point_at("Hair", knob, 13.0)
    tab.pointer_down()
    tab.point_at("Hair", width / 2.0, 20.0)
    expect stored(tab)?.portrait?.hair == 10 and text_of(tab, ".likeness") == "94%"
    tab.point_at("Hair", width, -80.0)
    tab.pointer_up()
  }

  expect tab.value("Hair") == "20" and stored(tab)?.portrait?.hair == 20 and scrolled(tab) == 0.0
}

fn portrait_in(tab: BrowserTab) -> (List<Text>, List<Text>, Text?) {
  (
    Feature.all.map(feature => tab.value(feature.label)),
    tab.texts(css(".change, .figures dd")),
    tab.stored(:local, "penny"),
  )
}

data Swiped { scrolls: Bool, changes_portrait: Bool }

// Swipes from a point of a control by way of each offset. A change counts even if it doesn't last.
fn swipe(tab: BrowserTab, control: Str, along: F64, path: [(F64, F64)]) -> Swiped {
  (before, start, box) = (portrait_in(tab), scrolled(tab), tab.bounding_box(control))
  tab.finger_down(control, box.width * along, 13.0)
  var was_changed = portrait_in(tab) != before
  for (across, down) in path {
    tab.finger_move(control, box.width * along + across, 13.0 + down + scrolled(tab) - start)
    if portrait_in(tab) != before { was_changed = true }
  }

  tab.finger_up()
  Swiped {
    scrolls: scrolled(tab) != start,
    changes_portrait: was_changed or portrait_in(tab) != before,
  }
}

test "wherever a swipe starts and however it leans, scrolling never changes the portrait" {
  set_time_limit(2m)
  control = each("Hair", "Eyes", "Nose", "Mouth", "Chin", css(".segmented"))
  var rng = random.new(control.size + Int(control[0]))
  tab = open_reign(7, on_phone: true)
  if each(false, true) { tab.click("Kindly") }
  for place in 0..6 {
    // This leaves room for the finger and the page to go either way.
    tab.scroll_by(
      css(".tools"),
      0.0,
      min(320.0 - scrolled(tab), tab.bounding_box(control).y - 200.0),
    )
    along = F64(rng.between(5, 95)) / 100.0
    down = if rng.below(2) == 0 { 96.0 } else { -96.0 }
    lean = F64(if place < 2 { 95 + place } else { rng.between(0, 90) })
    across = if along < 0.5 { lean } else { -lean }
    waver = if place < 3 { 0.0 } else { F64(rng.between(-5, 5)) }
    swiped =
      swipe(tab, control, along, [(waver, 0.0), (across + waver, down), (across * 1.5, down)])
    expect not (swiped.scrolls and swiped.changes_portrait)

    // The browser goes by the first of the finger's eight moves. If that's sideways, it's a drag.
    if lean + 8.0 * waver.abs() < 96.0 { expect swiped.scrolls }
  }

  // The sliders still answer afterward.
  tab.press_in("Hair", "end")
  tab.type("Chin", "7")
  expect stored(tab)?.portrait?.hair == 20 and stored(tab)?.portrait?.chin == 7
}

test "a drag that the browser takes over is undone, and the next tap counts" {
  tab = open_reign(7, on_phone: true)
  tab.finger_down("Hair", 100.0, 13.0)
  tab.finger_move("Hair", 200.0, 13.0)
  expect tab.value("Hair") == "13"
  tab.cancel_touch()
  expect tab.value("Hair") == "4" and stored(tab)?.portrait?.hair == 4
  tab.tap("Hair")
  expect tab.value("Hair") == "10"
}

test "a finger that lands on a slider while another is scrolling changes nothing" {
  tab = open_reign(7, on_phone: true)
  before = portrait_in(tab)
  tab.finger_down(css(".die"), 50.0, 150.0)
  tab.finger_move(css(".die"), 50.0, 50.0)
  tab.finger_down("Eyes", 250.0, 13.0, finger: 2)
  tab.finger_up(finger: 2)
  tab.finger_up()
  expect portrait_in(tab) == before and scrolled(tab) > 0.0
}
