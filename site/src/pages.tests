// Helpers for page tests.
import json
import test_tabs { BrowserTab, css, open_blank_tab }
import ./game { Saved }
import ./rules/reign { Move }

// Opens the page on a saved reign.
pub fn open_reign(seed: u32, moves: [Move] = []) -> BrowserTab {
  tab = open_blank_tab()
  tab.store(:local, "penny", json.encode(Saved { seed, moves }))
  tab.visit("/")
  tab
}

// The text of the one element that matches.
pub fn text_of(tab: BrowserTab, selector: Str) -> Text {
  texts = tab.texts(css(selector))
  expect texts.size == 1
  texts[0]
}

// The year, the queen's age, her friends and her renown.
pub fn standing(tab: BrowserTab) -> List<Text> { tab.texts(css(".top-bar dd")) }
