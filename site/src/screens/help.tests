import test_tabs { BoundingBox, BrowserTab, css }
import ../pages { open_reign }

with test_tabs

fn is_within(inner: BoundingBox, outer: BoundingBox) -> Bool {
  inner.x >= outer.x
    and inner.y >= outer.y
    and inner.x + inner.width <= outer.x + outer.width
    and inner.y + inner.height <= outer.y + outer.height
}

fn expect_in_sight(tab: BrowserTab, button: Str, width: Int, height: Int) {
  box = tab.bounding_box(button)
  expect is_within(box, BoundingBox { x: 0.0, y: 0.0, width: F64(width), height: F64(height) })
  expect is_within(box, tab.bounding_box(css("dialog")))

  // This fails if anything covers it.
  tab.point_at(button, box.width / 2.0, box.height / 2.0)
}

fn expect_rules_to_fit(tab: BrowserTab, width: Int, height: Int) {
  tab.resize(width, height)
  tab.click("Rules")
  expect_in_sight(tab, "Very well", width, height)
  expect is_within(tab.bounding_box(css(".help h2")), tab.bounding_box(css("dialog")))
  expect not tab.overflows_horizontally(css("dialog"))

  // The last line can be scrolled clear of the button, which stays in sight.
  tab.scroll_by(css("dialog"), 0.0, 9000.0)
  last = tab.bounding_box(css(".help p:last-of-type"))
  expect tab.bounding_box(css("dialog")).y < last.y + last.height <= tab.bounding_box("Very well").y
  expect_in_sight(tab, "Very well", width, height)
  tab.click("Very well")
  expect tab.count(css("dialog")) == 0
}

test "on a small laptop and a phone, the rules can be closed without scrolling, and all be read" {
  (width, height) = each((1280, 720), (375, 667))
  expect_rules_to_fit(open_reign(7), width, height)
}

test "at any size, each dialog has its way out in sight" {
  set_time_limit(2m)
  width = each(280, 375, 667, 861, 1280, 1920)
  tab = open_reign(7)
  for height in [200, 375, 568, 720, 1080] {
    expect_rules_to_fit(tab, width, height)
    tab.click("Abdicate")
    expect_in_sight(tab, "Reign on", width, height)
    tab.click("Reign on")
  }
}
