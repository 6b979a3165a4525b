// The game in progress, which is whatever the browser has saved.

// A move is saved before it's played, so one that panicked would do so again on every load. This
// covers all that's imported from here too.
must not panic

import storage
import ./rules/face { Face }
import ./rules/reign { Move }
import ./rules/save { Saved, current_edition }

const save_key = "penny"

live slot = storage.slot(
  save_key,
  Saved { edition: current_edition },
  from_text: read_save,
  to_text: Saved.to_text,
  shows_notice: false,
)

// Any text is a Saved, if only one that says why it can't be played.
fn read_save(text: Str) -> Saved? { Saved.from_text(text) }

pub live is_unsaved = @slot.has_failed
pub live unplayable = @slot.value.unplayable
pub live has_forbidden_move = @slot.value.has_forbidden_move()
pub live seed = @slot.value.seed
pub live current = @slot.value.reign()
pub live portrait = @slot.value.portrait

// The most renown of any earlier reign that kept the crown.
pub live earlier_best = @slot.value.earlier_best

// This changes whenever there's a new screen to show, so that nothing on the last one carries over.
pub live turn = @current.map(reign => "{@seed else 0} {reign.year()} {reign.stage.name}") else ""

// What storage held just after this tab last tried to save.
var last_stored: Text? = none

live other_tabs = storage.watch(save_key, on.outside_change: _ = yield_to_newer_save())

// After a failed save, the slot neither takes another tab's value nor saves over it. The saved
// reign wins, so this drops the unsaved moves, and returns true if it did.
fn yield_to_newer_save() -> Bool {
  text = Storage.get(:local, save_key) else return false
  if not @is_unsaved or text == @last_stored { return false }
  @slot.set(Saved.from_text(text))
  @last_stored = Storage.get(:local, save_key)
  true
}

fn change(make_change: pure fn(edit Saved)) {
  // The press was meant for a reign that has just gone.
  if yield_to_newer_save() { return }
  @slot.change(make_change)

  // The slot takes cleared storage for another tab's value too, but there's nothing there to lose.
  if @is_unsaved and Storage.get(:local, save_key) is none { @slot.set(@slot.value) }
  @last_stored = Storage.get(:local, save_key)
}

// `after` is the seed of the reign that the player chose to leave.
pub fn begin(after: u32?) {
  next = u32(Random.below(1_000_000_000))
  told_of = @unplayable
  change(saved => saved.begin(next, after, told_of))

  // What was replaced is kept, if there's room, in case someone can mend it.
  if @seed == next and told_of is some(it) { _ = Storage.set(:local, "penny.unread", it.text) }
}

pub fn play(move: Move) {
  reign = @current else return
  seen = @slot.value
  if reign.allows(move) { change(saved => saved.play(move, seen)) }
}

pub fn engrave(face: Face) {
  seen = @slot.value
  change(saved => saved.engrave(face, seen))
}
