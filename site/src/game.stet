// The game in progress, which is whatever the browser has saved.

// A move is saved before it's played, so one that panicked would do so again on every load. This
// covers all that's imported from here too.
must not panic

import storage
import ./rules/face { Face }
import ./rules/reign { Move }
import ./rules/save { Saved }

live slot = storage.slot("penny", Saved {})

pub live is_unreadable = @slot.is_unreadable
pub live seed = @slot.value.seed
pub live current = @slot.value.reign()
pub live portrait = @slot.value.portrait

// The most renown of any earlier reign that kept the crown.
pub live earlier_best = @slot.value.earlier_best

// This changes whenever there's a new screen to show, so that nothing on the last one carries over.
pub live turn = @current.map(reign => "{@seed else 0} {reign.year()} {reign.stage.name}") else ""

// `after` is the seed of the reign that the player chose to leave.
pub fn begin(after: u32?) {
  next = u32(Random.below(1_000_000_000))
  @slot.change(saved => saved.begin(next, after))
}

pub fn play(move: Move) {
  reign = @current else return
  seen = @slot.value
  if reign.allows(move) { @slot.change(saved => saved.play(move, seen)) }
}

pub fn engrave(face: Face) {
  seen = @slot.value
  @slot.change(saved => saved.engrave(face, seen))
}
