// Helpers for page tests.
import json
import test_tabs { BrowserTab, css, open_blank_tab }
import ./rules/face { Face, Percent }
import ./rules/players { flatterer, moves_of }
import ./rules/reign { Move, Reign }
import ./rules/save { Saved, current_edition }

// The first penny of seed 7, exactly as the queen looks.
pub const true_penny = Move.strike(Face { hair: 4, eyes: 2, nose: 4, mouth: 4, chin: 4 })

pub fn save_of(seed: u32, moves: [Move], record: Int? = none) -> Saved {
  Saved { edition: current_edition, seed, moves, earlier_best: record }
}

// Opens the page on a saved reign.
pub fn open_reign(
  seed: u32,
  moves: [Move] = [],
  record: Int? = none,
  on_phone: Bool = false,
) -> BrowserTab {
  open_save(json.encode(save_of(seed, moves, record: record)), on_phone: on_phone)
}

// Opens the page with any text at all as its save.
pub fn open_save(text: Str, on_phone: Bool = false) -> BrowserTab {
  tab = open_blank_tab()
  if on_phone {
    tab.add_touch_screen()
    tab.resize(375, 667)
  }

  tab.store(:local, "penny", text)
  tab.visit("/")
  tab
}

// Another tab saves, and this one doesn't hear of it, as happens while a tab is frozen.
pub fn miss_a_save(tab: BrowserTab, text: Str) { tab.store(:local, "penny", text, is_heard: false) }

pub fn stored(tab: BrowserTab) -> Saved? { json.try_decode<Saved>(try tab.stored(:local, "penny")) }

// Opens the page on a reign that a flatterer has played up to some point.
pub fn open_played(seed: u32, flattery: Percent, until: fn(Reign) -> Bool) -> BrowserTab {
  open_reign(seed, moves_of(seed, reign => flatterer(reign, flattery), until: until))
}

// The text of the one element that matches.
pub fn text_of(tab: BrowserTab, selector: Str) -> Text {
  texts = tab.texts(css(selector))
  expect texts.size == 1
  texts[0]
}

// The year, the queen's age, her friends and her renown.
pub fn standing(tab: BrowserTab) -> List<Text> { tab.texts(css(".top-bar dd")) }

// The percentages that the matching elements begin with.
pub fn figures(tab: BrowserTab, selector: Str) -> List<Int> {
  tab.texts(css(selector)).map(text => text.cut('%').0.to_int() else panic("not a percentage"))
}

pub fn best_figure(tab: BrowserTab, selector: Str) -> Int {
  figures(tab, selector).max() else panic("nothing matches")
}

pub fn click_through(tab: BrowserTab, steps: [Str]) {
  for step in steps { tab.click(step) }
}

// Presses the first thing that moves the game on.
pub fn move_on(tab: BrowserTab) {
  tab.click(css("main .primary, .destination:nth-of-type(2), .candidate:first-of-type"))
}

pub fn play_to_the_end(tab: BrowserTab) {
  while not tab.is_visible("Reign again") { move_on(tab) }
}
