// The game in progress. Only its seed and its moves are saved, and the reign is played again from
// those, so nothing in storage can put the realm in a state that the rules wouldn't reach.
import json { Json }
import storage
import ./rules/reign { Move, Reign }

// There's no seed until the first coronation.
pub data Saved { seed: u32? = none, moves: List<Move> = [], earlier_best: Int? = none }
pub Saved is Json

live slot = storage.slot("penny", Saved {})

pub live current = @slot.value.seed.map(seed => Reign.replay(seed, @slot.value.moves))

// The most renown of any finished reign before this one.
pub live earlier_best = @slot.value.earlier_best

// This changes whenever there's a new screen to show, so that nothing on the last one carries over.
pub live turn =
  @current.map(reign => "{@slot.value.seed else 0} {reign.year()} {reign.stage.name}") else ""

pub fn begin() {
  seed = u32(Random.below(1_000_000_000))
  var best = @earlier_best
  if @current is some(reign) and reign.stage == :ended {
    best = max(reign.renown().total(), best else Int.min_value())
  }

  @slot.set(Saved { seed, earlier_best: best })
}

pub fn play(move: Move) {
  reign = @current else return
  if reign.allows(move) { @slot.change(saved => saved.moves.push(move)) }
}
