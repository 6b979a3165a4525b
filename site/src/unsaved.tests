// What happens to a reign that couldn't be saved.
import json
import random
import test_tabs { BrowserTab, css, open_tab, role }
import ./pages {
  click_through, miss_a_save, move_on, open_reign, save_of, says_unsaved, standing, stored, text_of,
  true_penny,
}
import ./rules/face { Face, Feature }
import ./rules/players { homebody, moves_of, seeker }
import ./rules/reign { Stage }
import ./rules/save { Saved }

with test_tabs

// She stays in Crownbridge, and approaches the laundress if there's an errand.
fn move_at_home(tab: BrowserTab) {
  for step in ["Stay in Crownbridge", "Approach the laundress"] {
    if tab.is_visible(step) {
      tab.click(step)
      return
    }
  }

  move_on(tab)
}

fn is_on_map(tab: BrowserTab, year: Int) -> Bool { tab.is_visible("Where will you spend {year}?") }

test "every screen says that the reign isn't saved, until it is" {
  tab = open_reign(7)
  tab.set_storage_full(true)
  while not is_on_map(tab, 1505) {
    move_at_home(tab)
    expect says_unsaved(tab)
    if tab.is_visible("Dismiss") { tab.click("Dismiss") }
  }

  tab.set_storage_full(false)
  expect says_unsaved(tab)
  move_at_home(tab)
  expect not says_unsaved(tab)
  tab.click("Let the year pass")
  tab.reload()
  expect text_of(tab, "h2") == "The mint asks how you should look"
  expect standing(tab)[0] == "1506" and standing(tab)[3] == "10"
}

test "a reign that's unsaved and has a forbidden move says both, until there's room" {
  tab = open_reign(7, [true_penny, :travel(:high_cold)])
  tab.set_storage_full(true)
  tab.click("Ride to Saltmouth")
  [unsaved, forbidden] = tab.texts(role(:alert)) else panic("there should be two notices")
  expect unsaved.starts_with("This reign isn’t saved.")
  expect forbidden.starts_with("Your save has a move that the rules forbid.")
  tab.set_storage_full(false)
  tab.click("Approach the fishwife")
  expect tab.texts(role(:alert)) == [forbidden] and standing(tab)[3] == "10"
  tab.reload()
  expect tab.texts(role(:alert)) == [forbidden] and standing(tab)[3] == "10"
}

test "on any screen, the notice is in sight and covers nothing" {
  set_time_limit(2m)
  stage = each(Stage.all)
  moves = moves_of(7, seeker, until: reign => reign.year() > 1501 and reign.stage == stage)
  tab = open_reign(7, moves[..moves.size - 1])
  tab.set_storage_full(true)
  move_on(tab)
  for (width, height) in [(320, 568), (1280, 720)] {
    tab.resize(width, height)
    notice = tab.bounding_box(role(:alert))
    expect notice.y >= 0.0 and notice.y + notice.height <= F64(height)
    expect not tab.bounding_boxes(css(".top-bar, main")).any(box => box.overlaps(notice))
  }
}

// She strikes her oldest face while storage is full, and then makes room.
fn open_with_unsaved_crone() -> BrowserTab {
  tab = open_reign(7)
  tab.set_storage_full(true)
  for feature in Feature.all { tab.type(feature.label, "20") }
  tab.click("Strike this penny")
  expect standing(tab)[3] == "−98" and says_unsaved(tab)
  tab.set_storage_full(false)
  tab
}

fn expect_saved_in_1505(tab: BrowserTab, renown: Str) {
  while not is_on_map(tab, 1505) { move_at_home(tab) }
  expect standing(tab)[3] == renown and not says_unsaved(tab)
  tab.reload()
  expect is_on_map(tab, 1505) and standing(tab)[3] == renown and not says_unsaved(tab)
}

test "a tab with unsaved moves catches up with another that has saved since" {
  first = open_with_unsaved_crone()
  second = open_tab("/")
  click_through(second, ["A goddess", "Strike this penny"])
  second.close()
  expect standing(first)[3] == "22" and not says_unsaved(first)
  expect_saved_in_1505(first, "32")
}

test "if no other tab has saved, the unsaved moves are saved with the next" {
  expect_saved_in_1505(open_with_unsaved_crone(), "−98")
}

test "clearing the site's data makes room, and doesn't cost her the unsaved reign" {
  tab = open_with_unsaved_crone()
  tab.store(:local, "penny", none, is_heard: each(true, false))
  expect says_unsaved(tab) and stored(tab) is none
  expect_saved_in_1505(tab, "−98")
}

test "on any screen, a press in an unsaved tab that has missed a save only shows that save" {
  set_time_limit(2m)
  stage = each(Stage.all)
  moves = moves_of(7, seeker, until: reign => reign.year() > 1501 and reign.stage == stage)
  tab = open_reign(7, moves[..moves.size - 1])
  tab.set_storage_full(true)
  move_on(tab)
  tab.set_storage_full(each(true, false))
  newer = each(json.encode(save_of(7, [:strike(Face.even(0))])), `{"edition":4,"seed":7}`)
  miss_a_save(tab, newer)
  move_on(tab)
  expect tab.stored(:local, "penny") == newer
  expect tab.screen() == open_tab("/").screen()
}

type Act = move | slide(notches: Int) | dismiss | reload | miss_a_save

// The save after the move that `move_at_home` makes.
fn moved_at_home(saved: Saved) -> Saved {
  reign = saved.reign() else panic("no reign has begun")
  move = homebody(reign, portrait: saved.portrait)
  Saved { ..saved, moves: saved.moves + [move], portrait: none }
}

// Makes a move, or sets the hair if that's asked at the mint. Returns what she has then made of
// `seen`.
fn act_in(tab: BrowserTab, seen: Saved, act: Act) -> Saved {
  reign = seen.reign() else panic("no reign has begun")
  if act is :slide(notches) and reign.stage == :minting {
    face = seen.portrait else reign.queen()
    hair = (face.hair + notches).floor_mod(21)
    tab.type("Hair", "{hair}")
    return Saved { ..seen, portrait: face.retouched(:hair, hair) }
  }

  move_at_home(tab)
  moved_at_home(seen)
}

fn game_in(tab: BrowserTab) -> List<Text> { tab.texts(css(".top-bar, main")) }

// What a tab should show, and what storage held when the tab last looked.
data Model { shown: Saved, looked_at: Saved }

fn Model.new(kept: Saved) -> Model { Model { shown: kept, looked_at: kept } }

test "whenever storage fills, each of two tabs is saved, catches up or says that it's unsaved" {
  set_time_limit(2m)
  var rng = random.new(each(0..12))
  acts = [Act.move, :move, :move, :move, :slide(1), :slide(-1), :dismiss, :reload, :miss_a_save]
  tabs = [open_reign(7), open_tab("/")]
  elsewhere = open_tab("/", browser: "another")
  var kept = save_of(7, []), models = List.filled(2, Model(kept))
  for _ in 0..30 {
    (who, act, is_full) = (rng.below(2), acts[rng.below(acts.size)], rng.below(2) == 0)
    tab = tabs[who]
    tab.set_storage_full(is_full)
    match act {
      :move | :slide(_) => {
        made = act_in(tab, models[who].shown, act)
        if models[who].looked_at != kept {
          models[who] = Model(kept)
        } else if is_full or made == kept {
          models[who].shown = made
        } else {
          kept = made
          models.fill(Model(kept))
        }
      }
      :dismiss => if tab.is_visible("Dismiss") { tab.click("Dismiss") }
      :reload => {
        tab.reload()
        models[who] = Model(kept)
      }
      :miss_a_save => {
        kept = moved_at_home(kept)
        tab.set_storage_full(false)
        miss_a_save(tab, json.encode(kept))
        models[1 - who] = Model(kept)
      }
    }

    expect stored(tab) == kept
    for place, model in models {
      elsewhere.store(:local, "penny", json.encode(model.shown))
      expect game_in(tabs[place]) == game_in(elsewhere)
      expect says_unsaved(tabs[place]) == (model.shown != model.looked_at)
    }
  }
}
