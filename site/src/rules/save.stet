// What's kept between visits. A reign is saved as its seed and its moves, and is played again from
// those, so nothing in storage can put the realm in a state that the rules wouldn't reach.
//
// Every tab shares the one save, and a tab may be behind. So each change says what the player was
// looking at, and is dropped if the save has gone on from there.
import json { Json }
import ./reign { Move, Reign }

// There's no seed until the first coronation.
pub data Saved { seed: u32? = none, moves: List<Move> = [], earlier_best: Int? = none }
pub Saved is Json

pub fn Saved.reign(self) -> Reign? { @seed.map(seed => Reign.replay(seed, @moves)) }

pub fn Saved.play(edit self, move: Move, seen: Saved) {
  claim if old @seed == seen.seed and old @moves == seen.moves {
    identical(self, Saved { ..old self, moves: old @moves + [move] })
  } else {
    identical(self, old self)
  }

  if @seed == seen.seed and @moves == seen.moves { @moves.push(move) }
}

// Begins a new reign in place of the one whose seed is `after`.
pub fn Saved.begin(edit self, seed: u32, after: u32?) {
  claim if old @seed == after {
    @seed == seed and @moves.is_empty()
  } else {
    identical(self, old self)
  }

  // The record is never lost or lowered.
  claim if old @earlier_best is some(before) { @earlier_best is some(best) and best >= before }

  if @seed != after { return }
  if @reign() is some(reign) and reign.stage == :ended {
    @earlier_best = max(reign.renown().total(), @earlier_best else Int.min_value())
  }

  (@seed, @moves) = (seed, [])
}
