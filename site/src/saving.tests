// What's saved, and what happens when the page and the storage disagree.
import json
import random
import test_tabs { BrowserTab, css, open_tab, role }
import ./pages {
  click_through, miss_a_save, move_on, open_played, open_reign, open_save, play_to_the_end, save_of,
  standing, stored, text_of, true_penny,
}
import ./rules/face { Face, Feature }
import ./rules/players { homebody, moves_of, seeker }
import ./rules/reign { Stage }
import ./rules/save { Saved }

with test_tabs

// One tab, with room in storage.

test "each move is saved, in the words that earlier saves use" {
  tab = open_reign(7)
  click_through(tab, [
    "Strike this penny",
    "Stay in Crownbridge",
    "Approach the pawnbroker",
    "Let the year pass",
    "Ride to Saltmouth",
    "Scatter them here",
  ])

  expect tab.stored(:local, "penny")
    == `{"edition":3,"seed":7,"moves":[{"strike":{"hair":4,"eyes":2,"nose":4,"mouth":4,"chin":4}},`
      + `{"travel":"crownbridge"},{"approach":"hoarder"},"ride_on",{"travel":"saltmouth"},"scatter"]}`
}

test "whatever has been done on a screen is still there after a reload, and in another tab" {
  set_time_limit(2m)
  stage = each(Stage.all)
  tab = open_played(7, 0, reign => reign.year() > 1510 and reign.stage == stage)

  // This uses every slider, and the buttons that leave the player on the same screen.
  for place in 0..tab.count(css("main input")) { tab.type(Feature.all[place].label, "{place * 5}") }

  if tab.is_visible("Scatter them here") { tab.click("Scatter them here") }
  if stage == :at_assize { move_on(tab) }
  before = tab.screen()
  expect open_tab("/").screen() == before
  tab.reload()
  expect tab.screen() == before
}

test "the record is the best finished reign, and outlasts a worse one and an abdication" {
  // This reign ends with 430 renown.
  (earlier, record) = each((429, 430), (431, 431))
  tab = open_tab("/")
  tab.store(:local, "penny", json.encode(save_of(7, moves_of(7, seeker), record: earlier)))
  expect text_of(tab, ".record") == "{earlier}" and standing(tab)[3] == "430"
  tab.click("Reign again")
  tab.click("Abdicate")
  tab.click("Give up the crown")
  play_to_the_end(tab)
  expect text_of(tab, ".record") == "{record}"
}

// Two tabs, one of which may be behind.

test "two tabs play the same reign" {
  first = open_reign(7, [true_penny])
  second = open_tab("/")
  first.click("Ride to Saltmouth")
  second.click("Approach the fishwife")
  first.click("Let the year pass")
  expect standing(first) == ["1502", "31", "1 of 9", "10"] and standing(second) == standing(first)
}

test "a first screen that was left open doesn't erase a reign and a record from another tab" {
  tab = open_tab("/")
  newer = save_of(7, moves_of(7, seeker, until: it => it.year() == 1520), record: 500)
  miss_a_save(tab, json.encode(newer))
  tab.click("Take the crown")
  expect stored(tab) == newer and standing(tab)[0] == "1520"
}

test "a mint that was left open in 1501 doesn't strike the penny of 1526" {
  tab = open_reign(7)
  newer = save_of(7, moves_of(7, seeker, until: it => it.year() == 1526))
  miss_a_save(tab, json.encode(newer))
  tab.click("Strike this penny")
  expect stored(tab) == newer and standing(tab)[0] == "1526"
}

test "a slider at a mint that was left open doesn't touch a later die" {
  tab = open_reign(7)
  newer = save_of(7, moves_of(7, seeker, until: it => it.year() == 1526))
  miss_a_save(tab, json.encode(newer))
  tab.type("Nose", "20")
  expect stored(tab) == newer and standing(tab)[0] == "1526"
}

test "agreeing to abdicate doesn't end a reign that began after the question was asked" {
  first = open_played(7, 0, reign => reign.year() == 1504)
  first.click("Abdicate")
  second = open_tab("/")
  click_through(second, ["Abdicate", "Give up the crown", "Strike this penny"])
  newer = stored(second)
  first.click("Give up the crown")
  expect stored(second) == newer and second.is_visible("Ride to Saltmouth")
}

test "whichever screen a tab was left on, pressing it only shows the newer save" {
  set_time_limit(2m)
  stage = each(Stage.all)
  seen = moves_of(7, seeker, until: reign => reign.stage == stage)
  tab = open_reign(7, seen)

  // The newer save is at the same stage, where the same press would be a legal move.
  later = moves_of(
    7,
    seeker,
    until: it => it.stage == stage and (it.year() == 1526 or it.witnesses.size > 3),
  )
  another = moves_of(8, seeker, until: reign => reign.stage == stage)
  newer = if each(true, false) and later != seen {
    save_of(7, later)
  } else {
    save_of(8, another, record: 500)
  }

  miss_a_save(tab, json.encode(newer))
  move_on(tab)
  expect stored(tab) == newer
  expect tab.screen() == open_tab("/").screen()
}

// A save that's damaged, or of another edition.

test "a save that can't be read leads to the first screen" {
  tab = open_tab("/")
  tab.store(
    :local,
    "penny",
    each("nonsense", `{"edition":3,"seed":7,"moves":[{"strike":{"hair":99}}]}`),
  )
  tab.reload()
  tab.click("Take the crown")
  expect tab.is_visible("Strike this penny")
}

test "a save that can't be read is reported, and isn't destroyed by the next reign" {
  damaged = `{"edition":3,"seed":7,"moves":[{"strike":{"hair":99}}],"earlier_best":500}`
  tab = open_tab("/")
  expect tab.count(role(:alert)) == 0
  tab.store(:local, "penny", damaged)
  tab.reload()
  expect tab.has_text(role(:alert), "couldn’t be read")
  tab.click("Take the crown")
  expect tab.stored(:local, "penny.unread") == damaged and tab.count(role(:alert)) == 0
}

test "a damaged move costs the reign, but not the record" {
  tab = open_save(`{"edition":3,"seed":7,"moves":[{"strike":{"hair":99}}],"earlier_best":500}`)
  expect text_of(tab, "[role=alert]")
    == "Your saved reign couldn’t be read. Taking the crown begins a new one, and your record of 500 is kept."
  tab.click("Take the crown")
  expect stored(tab)?.earlier_best == 500
}

test "a save that isn't JSON has no record" {
  tab = open_save(each("nonsense", `{"earlier_best":500,"seed":7,"moves":[{"str`))
  expect text_of(tab, "[role=alert]")
    == "Your saved reign couldn’t be read. Taking the crown begins a new one, and a new record."
  tab.click("Take the crown")
  expect stored(tab) is some(saved) and saved.earlier_best is none
}

// An honest queen who has stayed at home until 1510, and has a record of 500.
fn save_of_1510(first_fields: Str) -> Text {
  moves = moves_of(7, homebody, until: it => it.year() == 1510)
  "\{{first_fields}\"seed\":7,\"moves\":{json.encode(moves)},\"earlier_best\":500}"
}

test "a save of edition 3 plays on" {
  tab = open_save(save_of_1510(`"edition":3,`))
  expect text_of(tab, "h2") == "Where will you spend 1510?" and tab.count(role(:alert)) == 0
  tab.click("Ride to Saltmouth")
  tab.reload()
  expect text_of(tab, "h2") == "Saltmouth, 1510" and stored(tab)?.earlier_best == 500
}

test "a save of another edition isn't played back, and its record carries over" {
  tab = open_save(save_of_1510(each("", `"edition":1,`, `"edition":2,`, `"edition":4,`)))
  expect tab.is_visible("Take the crown")
  expect text_of(tab, "[role=alert]")
    == "Your saved reign was played by other rules, and can’t go on. Taking the crown begins a new one, and your record of 500 is kept."
  tab.click("Take the crown")
  tab.reload()
  expect standing(tab)[0] == "1501" and stored(tab)?.earlier_best == 500
  expect stored(tab)?.edition == 3
}

// A finished reign that would set a record of 430 if it were played back.
fn finished_moves() -> Text { json.encode(moves_of(7, seeker)) }

test "whatever stops a reign from being played back, she's told why, and what becomes of her record" {
  set_time_limit(2m)
  moves = finished_moves()
  (fields, reason) = each(
    ("\"edition\":3,\"seed\":-1,\"moves\":{moves}", "couldn’t be read"),
    ("\"edition\":3,\"moves\":{moves}", "couldn’t be read"),
    (
      "\"edition\":3,\"seed\":7,\"moves\":{moves.replace("hear_verdict", "abdicate")}",
      "couldn’t be read",
    ),
    ("\"edition\":3,\"seed\":7,\"moves\":{moves},\"portrait\":[]", "couldn’t be read"),
    ("\"edition\":3,\"seed\":7,\"seed\":8,\"moves\":{moves}", "couldn’t be read"),
    (`"edition":3,"seed":7,"moves":{"a":1e999,"a":[[null]]}`, "couldn’t be read"),
    ("\"edition\":[],\"seed\":7,\"moves\":{moves}", "couldn’t be read"),
    ("\"edition\":0,\"seed\":7,\"moves\":{moves}", "other rules"),
    ("\"seed\":7,\"moves\":{moves},\"edition\":4", "other rules"),
    ("\"edition\":2,\"seed\":7,\"moves\":{moves}", "other rules"),
    ("\"seed\":7,\"moves\":{moves}", "other rules"),
    (`"seed":7,"moves":[{"strike":{"hair":99}}]`, "other rules"),
    (`"edition":4,"seed":"seven","moves":["abdicate"]`, "other rules"),
  )

  (record_field, record, ending) = each(
    (`,"earlier_best":100`, some(100), "record of 100 is kept."),
    (`,"earlier_best":-287`, some(-287), "record of −287 is kept."),
    (`,"earlier_best":"high"`, none, "a new record."),
    ("", none, "a new record."),
  )

  text = "\{{fields}{record_field}}"
  tab = open_save(text)
  tab.reload()
  notice = text_of(tab, "[role=alert]")
  expect notice.contains(reason)
  expect notice.ends_with(ending)
  tab.click("Take the crown")
  tab.reload()
  expect standing(tab)[0] == "1501" and tab.count(role(:alert)) == 0
  expect stored(tab)?.earlier_best == record and tab.stored(:local, "penny.unread") == text
}

test "whichever screen a tab was left on, a press leaves a save that it can't play as it is" {
  set_time_limit(2m)
  stage = if each(true, false) { none } else { some(each(Stage.all)) }
  seen = moves_of(7, seeker, until: reign => reign.stage == stage)
  tab = if stage is none { open_tab("/") } else { open_reign(7, seen) }
  newer = each(
    `{"edition":3,"seed":7,"moves":[{"strike":{"hair":99}}],"earlier_best":500}`,
    "\{\"edition\":1,\"seed\":7,\"moves\":{json.encode(seen)},\"earlier_best\":500}",
  )

  miss_a_save(tab, newer)
  if stage == :minting and each(true, false) { tab.type("Nose", "20") } else { move_on(tab) }
  expect tab.stored(:local, "penny") == newer
  expect tab.has_text(role(:alert), "your record of 500 is kept")
}

test "a save with a move that the rules forbid doesn't pass for the reign that she played" {
  set_time_limit(2m)
  var moves = moves_of(7, homebody)
  expect open_reign(7, moves).count(role(:alert)) == 0
  moves[each(0, 1, 40, moves.size - 1)] = :travel(:high_cold)
  expect open_reign(7, moves).has_text(role(:alert), "may not be as you played it")
}

test "a save can't put the queen where no road leads" {
  tab = open_reign(7, [true_penny, :travel(:high_cold), :scatter])
  expect tab.count(css("#crownbridge .here")) == 1
}

// Storage that's full.

test "if storage is full, the game goes on and says that it isn't saved" {
  tab = open_reign(7)
  tab.set_storage_full(true)
  tab.click("Strike this penny")
  expect tab.is_visible("Ride to Saltmouth")
  expect text_of(tab, "[role=alert]")
    == "This reign isn’t saved. Your browser’s storage is full or blocked. Once there’s room, your next move will save it."
}

test "a reign can begin and go on while storage is full, and is saved whole once there's room" {
  tab = open_tab("/")
  tab.set_storage_full(true)
  click_through(tab, ["Take the crown", "Strike this penny", "Ride to Saltmouth"])
  expect stored(tab) is none
  tab.set_storage_full(false)
  tab.click("Approach the fishwife")
  expect stored(tab)?.moves.size == 3
}

// Whether there's an alert that speaks of saving.
fn says_unsaved(tab: BrowserTab) -> Bool {
  tab.texts(role(:alert)).any(text => text.contains("saved"))
}

// She stays in Crownbridge, and approaches the laundress if there's an errand.
fn move_at_home(tab: BrowserTab) {
  for step in ["Stay in Crownbridge", "Approach the laundress"] {
    if tab.is_visible(step) {
      tab.click(step)
      return
    }
  }

  move_on(tab)
}

fn is_on_map(tab: BrowserTab, year: Int) -> Bool { tab.is_visible("Where will you spend {year}?") }

test "every screen says that the reign isn't saved, until it is" {
  tab = open_reign(7)
  tab.set_storage_full(true)
  while not is_on_map(tab, 1505) {
    move_at_home(tab)
    expect says_unsaved(tab)
    if tab.is_visible("Dismiss") { tab.click("Dismiss") }
  }

  tab.set_storage_full(false)
  expect says_unsaved(tab)
  move_at_home(tab)
  expect not says_unsaved(tab)
  tab.click("Let the year pass")
  tab.reload()
  expect text_of(tab, "h2") == "The mint asks how you should look"
  expect standing(tab)[0] == "1506" and standing(tab)[3] == "10"
}

test "a reign that's unsaved and has a forbidden move says both, until there's room" {
  tab = open_reign(7, [true_penny, :travel(:high_cold)])
  tab.set_storage_full(true)
  tab.click("Ride to Saltmouth")
  [unsaved, forbidden] = tab.texts(role(:alert)) else panic("there should be two notices")
  expect unsaved.starts_with("This reign isn’t saved.")
  expect forbidden.starts_with("Your save has a move that the rules forbid.")
  tab.set_storage_full(false)
  tab.click("Approach the fishwife")
  expect tab.texts(role(:alert)) == [forbidden] and standing(tab)[3] == "10"
  tab.reload()
  expect tab.texts(role(:alert)) == [forbidden] and standing(tab)[3] == "10"
}

test "on any screen, the notice is in sight and covers nothing" {
  set_time_limit(2m)
  stage = each(Stage.all)
  moves = moves_of(7, seeker, until: reign => reign.year() > 1501 and reign.stage == stage)
  tab = open_reign(7, moves[..moves.size - 1])
  tab.set_storage_full(true)
  move_on(tab)
  for (width, height) in [(320, 568), (1280, 720)] {
    tab.resize(width, height)
    notice = tab.bounding_box(role(:alert))
    expect notice.y >= 0.0 and notice.y + notice.height <= F64(height)
    expect not tab.bounding_boxes(css(".top-bar, main")).any(box => box.overlaps(notice))
  }
}

// She strikes her oldest face while storage is full, and then makes room.
fn open_with_unsaved_crone() -> BrowserTab {
  tab = open_reign(7)
  tab.set_storage_full(true)
  for feature in Feature.all { tab.type(feature.label, "20") }
  tab.click("Strike this penny")
  expect standing(tab)[3] == "−98" and says_unsaved(tab)
  tab.set_storage_full(false)
  tab
}

fn expect_saved_in_1505(tab: BrowserTab, renown: Str) {
  while not is_on_map(tab, 1505) { move_at_home(tab) }
  expect standing(tab)[3] == renown and not says_unsaved(tab)
  tab.reload()
  expect is_on_map(tab, 1505) and standing(tab)[3] == renown and not says_unsaved(tab)
}

test "a tab with unsaved moves catches up with another that has saved since" {
  first = open_with_unsaved_crone()
  second = open_tab("/")
  click_through(second, ["A goddess", "Strike this penny"])
  second.close()
  expect standing(first)[3] == "22" and not says_unsaved(first)
  expect_saved_in_1505(first, "32")
}

test "if no other tab has saved, the unsaved moves are saved with the next" {
  expect_saved_in_1505(open_with_unsaved_crone(), "−98")
}

test "clearing the site's data makes room, and doesn't cost her the unsaved reign" {
  tab = open_with_unsaved_crone()
  tab.store(:local, "penny", none, is_heard: each(true, false))
  expect says_unsaved(tab) and stored(tab) is none
  expect_saved_in_1505(tab, "−98")
}

test "on any screen, a press in an unsaved tab that has missed a save only shows that save" {
  set_time_limit(2m)
  stage = each(Stage.all)
  moves = moves_of(7, seeker, until: reign => reign.year() > 1501 and reign.stage == stage)
  tab = open_reign(7, moves[..moves.size - 1])
  tab.set_storage_full(true)
  move_on(tab)
  tab.set_storage_full(each(true, false))
  newer = each(json.encode(save_of(7, [:strike(Face.even(0))])), `{"edition":4,"seed":7}`)
  miss_a_save(tab, newer)
  move_on(tab)
  expect tab.stored(:local, "penny") == newer
  expect tab.screen() == open_tab("/").screen()
}

// Two tabs and full storage together, beside a model.

type Act = move | slide(notches: Int) | dismiss | reload | miss_a_save

// The save after the move that `move_at_home` makes.
fn moved_at_home(saved: Saved) -> Saved {
  reign = saved.reign() else panic("no reign has begun")
  move = homebody(reign, portrait: saved.portrait)
  Saved { ..saved, moves: saved.moves + [move], portrait: none }
}

// Makes a move, or sets the hair if that's asked at the mint. Returns what she has then made of
// `seen`.
fn act_in(tab: BrowserTab, seen: Saved, act: Act) -> Saved {
  reign = seen.reign() else panic("no reign has begun")
  if act is :slide(notches) and reign.stage == :minting {
    face = seen.portrait else reign.queen()
    hair = (face.hair + notches).floor_mod(21)
    tab.type("Hair", "{hair}")
    return Saved { ..seen, portrait: face.retouched(:hair, hair) }
  }

  move_at_home(tab)
  moved_at_home(seen)
}

fn game_in(tab: BrowserTab) -> List<Text> { tab.texts(css(".top-bar, main")) }

// What a tab should show, and what storage held when the tab last looked.
data Model { shown: Saved, looked_at: Saved }

fn Model.new(kept: Saved) -> Model { Model { shown: kept, looked_at: kept } }

test "whenever storage fills, each of two tabs is saved, catches up or says that it's unsaved" {
  set_time_limit(2m)
  var rng = random.new(each(0..12))
  acts = [Act.move, :move, :move, :move, :slide(1), :slide(-1), :dismiss, :reload, :miss_a_save]
  tabs = [open_reign(7), open_tab("/")]
  elsewhere = open_tab("/", browser: "another")
  var kept = save_of(7, []), models = List.filled(2, Model(kept))
  for _ in 0..30 {
    (who, act, is_full) = (rng.below(2), acts[rng.below(acts.size)], rng.below(2) == 0)
    tab = tabs[who]
    tab.set_storage_full(is_full)
    match act {
      :move | :slide(_) => {
        made = act_in(tab, models[who].shown, act)
        if models[who].looked_at != kept {
          models[who] = Model(kept)
        } else if is_full or made == kept {
          models[who].shown = made
        } else {
          kept = made
          models.fill(Model(kept))
        }
      }
      :dismiss => if tab.is_visible("Dismiss") { tab.click("Dismiss") }
      :reload => {
        tab.reload()
        models[who] = Model(kept)
      }
      :miss_a_save => {
        kept = moved_at_home(kept)
        tab.set_storage_full(false)
        miss_a_save(tab, json.encode(kept))
        models[1 - who] = Model(kept)
      }
    }

    expect stored(tab) == kept
    for place, model in models {
      elsewhere.store(:local, "penny", json.encode(model.shown))
      expect game_in(tabs[place]) == game_in(elsewhere)
      expect says_unsaved(tabs[place]) == (model.shown != model.looked_at)
    }
  }
}
