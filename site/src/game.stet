// The game that this tab shows, which is played back from its save, and the presses that change it.

// A move is saved before it's played, so one that panicked would do so again on every load. This
// covers all that's imported from here too.
must not panic

import ./rules/face { Face }
import ./rules/reign { Move }
import ./saving

pub live unplayable = saving.saved.unplayable
pub live has_forbidden_move = saving.saved.has_forbidden_move()
pub live seed = saving.saved.seed
pub live current = saving.saved.reign()
pub live portrait = saving.saved.portrait

// The most renown of any earlier reign that kept the crown.
pub live earlier_best = saving.saved.earlier_best

// This changes whenever there's a new screen to show, so that nothing on the last one carries over.
pub live turn = @current.map(reign => "{@seed else 0} {reign.year()} {reign.stage.name}") else ""

// `after` is the seed of the reign that the player chose to leave.
pub fn begin(after: u32?) {
  next = u32(Random.below(1_000_000_000))
  replaced = @unplayable
  saving.apply(:begin(next, after))
  if @seed == next and replaced is some(it) { saving.set_aside(it.text) }
}

pub fn play(move: Move) {
  reign = @current else return
  if reign.allows(move) { saving.apply(:play(move)) }
}

pub fn engrave(face: Face) { saving.apply(:engrave(face)) }
