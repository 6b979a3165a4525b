// What happens to the save when the page and the storage disagree.
import json
import test_tabs { css, open_tab, role }
import ./pages {
  click_through, miss_a_save, move_on, open_played, open_reign, open_save, save_of, standing,
  stored, text_of,
}
import ./rules/face { Feature }
import ./rules/players { homebody, moves_of, seeker }
import ./rules/reign { Stage }

with test_tabs

test "a first screen that was left open doesn't erase a reign and a record from another tab" {
  tab = open_tab("/")
  newer = save_of(7, moves_of(7, seeker, until: it => it.year() == 1520), record: 500)
  miss_a_save(tab, json.encode(newer))
  tab.click("Take the crown")
  expect stored(tab) == newer and standing(tab)[0] == "1520"
}

test "a mint that was left open in 1501 doesn't strike the penny of 1526" {
  tab = open_reign(7)
  newer = save_of(7, moves_of(7, seeker, until: it => it.year() == 1526))
  miss_a_save(tab, json.encode(newer))
  tab.click("Strike this penny")
  expect stored(tab) == newer and standing(tab)[0] == "1526"
}

test "agreeing to abdicate doesn't end a reign that began after the question was asked" {
  first = open_played(7, 0, reign => reign.year() == 1504)
  first.click("Abdicate")
  second = open_tab("/")
  click_through(second, ["Abdicate", "Give up the crown", "Strike this penny"])
  newer = stored(second)
  first.click("Give up the crown")
  expect stored(second) == newer and second.is_visible("Ride to Saltmouth")
}

test "whichever screen a tab was left on, pressing it only shows the newer save" {
  set_time_limit(2m)
  stage = each(Stage.all)
  seen = moves_of(7, seeker, until: reign => reign.stage == stage)
  tab = open_reign(7, seen)

  // The newer save is at the same stage, where the same press would be a legal move.
  later = moves_of(
    7,
    seeker,
    until: it => it.stage == stage and (it.year() == 1526 or it.witnesses.size > 3),
  )
  another = moves_of(8, seeker, until: reign => reign.stage == stage)
  newer = if each(true, false) and later != seen {
    save_of(7, later)
  } else {
    save_of(8, another, record: 500)
  }

  miss_a_save(tab, json.encode(newer))
  move_on(tab)
  expect stored(tab) == newer
  expect tab.screen() == open_tab("/").screen()
}

test "a reign can begin and go on while storage is full, and is saved whole once there's room" {
  tab = open_tab("/")
  tab.set_storage_full(true)
  click_through(tab, ["Take the crown", "Strike this penny", "Ride to Saltmouth"])
  expect stored(tab) is none
  tab.set_storage_full(false)
  tab.click("Approach the fishwife")
  expect stored(tab)?.moves.size == 3
}

test "whatever has been done on a screen is still there after a reload, and in another tab" {
  set_time_limit(2m)
  stage = each(Stage.all)
  tab = open_played(7, 0, reign => reign.year() > 1510 and reign.stage == stage)

  // This uses every slider, and the buttons that leave the player on the same screen.
  for place in 0..tab.count(css("main input")) { tab.type(Feature.all[place].label, "{place * 5}") }

  if tab.is_visible("Scatter them here") { tab.click("Scatter them here") }
  if stage == :at_assize { move_on(tab) }
  before = tab.screen()
  expect open_tab("/").screen() == before
  tab.reload()
  expect tab.screen() == before
}

test "a slider at a mint that was left open doesn't touch a later die" {
  tab = open_reign(7)
  newer = save_of(7, moves_of(7, seeker, until: it => it.year() == 1526))
  miss_a_save(tab, json.encode(newer))
  tab.type("Nose", "20")
  expect stored(tab) == newer and standing(tab)[0] == "1526"
}

test "a save that can't be read is reported, and isn't destroyed by the next reign" {
  damaged = `{"edition":3,"seed":7,"moves":[{"strike":{"hair":99}}],"earlier_best":500}`
  tab = open_tab("/")
  expect tab.count(role(:alert)) == 0
  tab.store(:local, "penny", damaged)
  tab.reload()
  expect tab.has_text(role(:alert), "couldn’t be read")
  tab.click("Take the crown")
  expect tab.stored(:local, "penny.unread") == damaged and tab.count(role(:alert)) == 0
}

test "a damaged move costs the reign, but not the record" {
  tab = open_save(`{"edition":3,"seed":7,"moves":[{"strike":{"hair":99}}],"earlier_best":500}`)
  expect text_of(tab, "[role=alert]")
    == "Your saved reign couldn’t be read. Taking the crown begins a new one, and your record of 500 is kept."
  tab.click("Take the crown")
  expect stored(tab)?.earlier_best == 500
}

test "a save that isn't JSON has no record" {
  tab = open_save(each("nonsense", `{"earlier_best":500,"seed":7,"moves":[{"str`))
  expect text_of(tab, "[role=alert]")
    == "Your saved reign couldn’t be read. Taking the crown begins a new one, and a new record."
  tab.click("Take the crown")
  expect stored(tab) is some(saved) and saved.earlier_best is none
}

// An honest queen who has stayed at home until 1510, and has a record of 500.
fn save_of_1510(first_fields: Str) -> Text {
  moves = moves_of(7, homebody, until: it => it.year() == 1510)
  "\{{first_fields}\"seed\":7,\"moves\":{json.encode(moves)},\"earlier_best\":500}"
}

test "a save of edition 3 plays on" {
  tab = open_save(save_of_1510(`"edition":3,`))
  expect text_of(tab, "h2") == "Where will you spend 1510?" and tab.count(role(:alert)) == 0
  tab.click("Ride to Saltmouth")
  tab.reload()
  expect text_of(tab, "h2") == "Saltmouth, 1510" and stored(tab)?.earlier_best == 500
}

test "a save of another edition isn't played back, and its record carries over" {
  tab = open_save(save_of_1510(each("", `"edition":1,`, `"edition":2,`, `"edition":4,`)))
  expect tab.is_visible("Take the crown")
  expect text_of(tab, "[role=alert]")
    == "Your saved reign was played by other rules, and can’t go on. Taking the crown begins a new one, and your record of 500 is kept."
  tab.click("Take the crown")
  tab.reload()
  expect standing(tab)[0] == "1501" and stored(tab)?.earlier_best == 500
  expect stored(tab)?.edition == 3
}

// A finished reign that would set a record of 430 if it were played back.
fn finished_moves() -> Text { json.encode(moves_of(7, seeker)) }

test "whatever stops a reign from being played back, she's told why, and what becomes of her record" {
  set_time_limit(2m)
  moves = finished_moves()
  (fields, reason) = each(
    ("\"edition\":3,\"seed\":-1,\"moves\":{moves}", "couldn’t be read"),
    ("\"edition\":3,\"moves\":{moves}", "couldn’t be read"),
    (
      "\"edition\":3,\"seed\":7,\"moves\":{moves.replace("hear_verdict", "abdicate")}",
      "couldn’t be read",
    ),
    ("\"edition\":3,\"seed\":7,\"moves\":{moves},\"portrait\":[]", "couldn’t be read"),
    ("\"edition\":3,\"seed\":7,\"seed\":8,\"moves\":{moves}", "couldn’t be read"),
    (`"edition":3,"seed":7,"moves":{"a":1e999,"a":[[null]]}`, "couldn’t be read"),
    ("\"edition\":[],\"seed\":7,\"moves\":{moves}", "couldn’t be read"),
    ("\"edition\":0,\"seed\":7,\"moves\":{moves}", "other rules"),
    ("\"seed\":7,\"moves\":{moves},\"edition\":4", "other rules"),
    ("\"edition\":2,\"seed\":7,\"moves\":{moves}", "other rules"),
    ("\"seed\":7,\"moves\":{moves}", "other rules"),
    (`"seed":7,"moves":[{"strike":{"hair":99}}]`, "other rules"),
    (`"edition":4,"seed":"seven","moves":["abdicate"]`, "other rules"),
  )

  (record_field, record, ending) = each(
    (`,"earlier_best":100`, some(100), "record of 100 is kept."),
    (`,"earlier_best":-287`, some(-287), "record of −287 is kept."),
    (`,"earlier_best":"high"`, none, "a new record."),
    ("", none, "a new record."),
  )

  text = "\{{fields}{record_field}}"
  tab = open_save(text)
  tab.reload()
  notice = text_of(tab, "[role=alert]")
  expect notice.contains(reason)
  expect notice.ends_with(ending)
  tab.click("Take the crown")
  tab.reload()
  expect standing(tab)[0] == "1501" and tab.count(role(:alert)) == 0
  expect stored(tab)?.earlier_best == record and tab.stored(:local, "penny.unread") == text
}

test "whichever screen a tab was left on, a press leaves a save that it can't play as it is" {
  set_time_limit(2m)
  stage = if each(true, false) { none } else { some(each(Stage.all)) }
  seen = moves_of(7, seeker, until: reign => reign.stage == stage)
  tab = if stage is none { open_tab("/") } else { open_reign(7, seen) }
  newer = each(
    `{"edition":3,"seed":7,"moves":[{"strike":{"hair":99}}],"earlier_best":500}`,
    "\{\"edition\":1,\"seed\":7,\"moves\":{json.encode(seen)},\"earlier_best\":500}",
  )

  miss_a_save(tab, newer)
  if stage == :minting and each(true, false) { tab.type("Nose", "20") } else { move_on(tab) }
  expect tab.stored(:local, "penny") == newer
  expect tab.has_text(role(:alert), "your record of 500 is kept")
}

test "a save with a move that the rules forbid doesn't pass for the reign that she played" {
  set_time_limit(2m)
  var moves = moves_of(7, homebody)
  expect open_reign(7, moves).count(role(:alert)) == 0
  moves[each(0, 1, 40, moves.size - 1)] = :travel(:high_cold)
  expect open_reign(7, moves).has_text(role(:alert), "may not be as you played it")
}
