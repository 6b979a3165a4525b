// What's kept between visits. A reign is saved as its seed and its moves, and is played again from
// those, so nothing in storage can put the realm in a state that the rules wouldn't reach.
//
// Every tab shares the one save, and a tab may be behind. So each change says what the player was
// looking at, and is dropped if the save has gone on from there.
import json { Json }
import ./face { Face }
import ./reign { Move, Reign }

pub data Saved {
  // There's no seed until the first coronation.
  seed: u32? = none,
  moves: List<Move> = [],
  // What she has made of the die, if she's at the mint and has touched it.
  portrait: Face? = none,
  earlier_best: Int? = none,
}

pub Saved is Json

pub fn Saved.reign(self) -> Reign? {
  claim never panics
  claim terminates

  @seed.map(seed => Reign.replay(seed, @moves))
}

fn Saved.is_still_at(self, seen: Saved) -> Bool { @seed == seen.seed and @moves == seen.moves }

pub fn Saved.play(edit self, move: Move, seen: Saved) {
  claim if old @is_still_at(seen) {
    identical(self, Saved { ..old self, moves: old @moves + [move], portrait: none })
  } else {
    identical(self, old self)
  }

  if not @is_still_at(seen) { return }
  @moves.push(move)
  @portrait = none
}

pub fn Saved.engrave(edit self, portrait: Face, seen: Saved) {
  claim identical(
    self,
    if old @is_still_at(seen) { Saved { ..old self, portrait } } else { old self },
  )

  if @is_still_at(seen) { @portrait = portrait }
}

// Begins a new reign in place of the one whose seed is `after`.
pub fn Saved.begin(edit self, seed: u32, after: u32?) {
  claim if old @seed == after {
    @seed == seed and @moves.is_empty() and @portrait is none
  } else {
    identical(self, old self)
  }

  // The record is never lost or lowered.
  claim if old @earlier_best is some(before) { @earlier_best is some(best) and best >= before }

  // Only a kept crown changes the record, and then to that reign's renown. None is overlooked.
  spec earned = (old self).renown_with_crown()
  claim @earlier_best == old @earlier_best or (earned is not none and @earlier_best == earned)
  claim if old @seed == after and earned is some(renown) {
    @earlier_best is some(best) and best >= renown
  }

  if @seed != after { return }
  if @reign() is some(reign) and reign.stage == :ended and reign.tally().keeps_crown() {
    @earlier_best = max(reign.renown().total(), @earlier_best else Int.min_value())
  }

  self = Saved { seed, moves: [], portrait: none, earlier_best: @earlier_best }
}

// Her renown, if she has heard the verdict and the impostor didn't have more witnesses.
spec fn Saved.renown_with_crown(self) -> Int? {
  reign = try @reign()
  if reign.stage != :ended or reign.tally().impostor > reign.tally().queen { return none }
  reign.renown().total()
}
