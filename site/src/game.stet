// The game in progress, which is whatever the browser has saved.

// A move is saved before it's played, so one that panicked would do so again on every load. This
// covers all that's imported from here too.
must not panic

import storage
import ./rules/face { Face }
import ./rules/reign { Move }
import ./rules/save { Saved, current_edition }

live slot = storage.slot(
  "penny",
  Saved { edition: current_edition },
  from_text: read_save,
  to_text: Saved.to_text,
  shows_notice: false,
)

// Any text is a Saved, if only one that says why it can't be played.
fn read_save(text: Str) -> Saved? { Saved.from_text(text) }

pub live is_unsaved = @slot.has_failed
pub live unplayable = @slot.value.unplayable
pub live has_forbidden_move = @slot.value.has_forbidden_move()
pub live seed = @slot.value.seed
pub live current = @slot.value.reign()
pub live portrait = @slot.value.portrait

// The most renown of any earlier reign that kept the crown.
pub live earlier_best = @slot.value.earlier_best

// This changes whenever there's a new screen to show, so that nothing on the last one carries over.
pub live turn = @current.map(reign => "{@seed else 0} {reign.year()} {reign.stage.name}") else ""

// `after` is the seed of the reign that the player chose to leave.
pub fn begin(after: u32?) {
  next = u32(Random.below(1_000_000_000))
  told_of = @unplayable
  @slot.change(saved => saved.begin(next, after, told_of))

  // What was replaced is kept, if there's room, in case someone can mend it.
  if @seed == next and told_of is some(it) { _ = Storage.set(:local, "penny.unread", it.text) }
}

pub fn play(move: Move) {
  reign = @current else return
  seen = @slot.value
  if reign.allows(move) { @slot.change(saved => saved.play(move, seen)) }
}

pub fn engrave(face: Face) {
  seen = @slot.value
  @slot.change(saved => saved.engrave(face, seen))
}
