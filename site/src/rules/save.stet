// What's kept between visits. A reign is saved as its seed and its moves, and is played again from
// those, so nothing in storage can put the realm in a state that the rules wouldn't reach.
import json { Json }
import ./face { Face }
import ./reign { Move, Reign }

// The edition of the rules in this build. README.md says when it has to go up.
pub const current_edition = 3

pub type Reason = damaged | other_edition

// A save that isn't played back. Its text stays in storage until a new reign replaces it.
pub data Unplayable { reason: Reason, text: Text }

pub data Saved {
  // A save that names no edition is of the first, whichever is current.
  edition: Int = 1,
  // There's no seed until the first coronation.
  seed: u32? = none,
  moves: List<Move> = [],
  // What she has made of the die, if she's at the mint and has touched it.
  portrait: Face? = none,
  earlier_best: Int? = none,
  // If this is set, the record is all that was taken from the save.
  unplayable: Unplayable? = none,
}

pub Saved is Json { skip unplayable }

// These are each read by themselves, so that nothing else in a save can spoil them.
data Edition is Json { edition: Int = 1 }
data Record is Json { earlier_best: Int? = none }

pub fn Saved.from_text(text: Str) -> Saved {
  // There's either a save of these rules, or a reason why not and no reign to play back.
  claim match result.unplayable {
    none =>
      result.edition == current_edition and (result.seed is not none or result.moves.is_empty())
    some(it) => result.seed is none and it.text == text
  }

  if json.try_decode<Saved>(text) is some(saved)
      and saved.edition == current_edition
      and (saved.seed is not none or saved.moves.is_empty()) {
    return saved
  }

  is_other = json.try_decode<Edition>(text) is some(it) and it.edition != current_edition
  Saved {
    earlier_best: json.try_decode<Record>(text)?.earlier_best,
    unplayable: Unplayable { reason: if is_other { :other_edition } else { :damaged }, text },
  }
}

pub fn Saved.to_text(self) -> Text {
  if @unplayable is some(it) { it.text } else { json.encode(self) }
}

pub fn Saved.reign(self) -> Reign? {
  claim never panics
  claim terminates

  @seed.map(seed => Reign.replay(seed, @moves))
}

// A replay skips any move that the rules forbid, which only damage can put in a save.
pub fn Saved.has_forbidden_move(self) -> Bool {
  var reign = Reign(@seed else return false)
  for move in @moves {
    if not reign.allows(move) { return true }
    reign.play(move)
  }

  false
}

// What a press asks of the save. `after` is the seed of the reign that she chose to leave.
pub type Change = play(Move) | engrave(Face) | begin(seed: u32, after: u32?)

// `seen` is the save that the player was looking at, and another tab may have gone on from there.
pub fn Saved.apply(edit self, change: Change, seen: Saved) {
  spec before = old self

  // A move or a portrait is added exactly when the save still has the seed and moves that she saw.
  spec is_as_seen = before.seed == seen.seed and before.moves == seen.moves
  claim if change is :play(move) {
    identical(
      self,
      if is_as_seen {
        Saved { ..before, moves: before.moves + [move], portrait: none }
      } else {
        before
      },
    )
  }

  claim if change is :engrave(portrait) {
    identical(self, if is_as_seen { Saved { ..before, portrait } } else { before })
  }

  // A new reign replaces only the one that she chose to leave, however far it has gone, or the
  // unplayable save that she was told of.
  spec is_replaced =
    change is :begin(_, after) and before.seed == after and before.unplayable == seen.unplayable
  claim if change is :begin(seed, _) {
    if is_replaced {
      @seed == seed
        and @moves.is_empty()
        and @portrait is none
        and @edition == current_edition
        and @unplayable is none
    } else {
      identical(self, before)
    }
  }

  // The record is never lost or lowered.
  claim if before.earlier_best is some(record) { @earlier_best is some(best) and best >= record }

  // Only a kept crown changes the record, and then to that reign's renown. None is overlooked.
  spec earned = before.renown_with_crown()
  claim @earlier_best == before.earlier_best or (earned is not none and @earlier_best == earned)
  claim if is_replaced and earned is some(renown) { @earlier_best is some(best) and best >= renown }

  is_same_moment = @seed == seen.seed and @moves == seen.moves
  match change {
    :play(move) => if is_same_moment {
      @moves.push(move)
      @portrait = none
    }
    :engrave(portrait) => if is_same_moment { @portrait = portrait }
    :begin(seed, after) => if @seed == after and @unplayable == seen.unplayable { @begin(seed) }
  }
}

fn Saved.begin(edit self, seed: u32) {
  if @reign() is some(reign) and reign.stage == :ended and reign.tally().keeps_crown() {
    @earlier_best = max(reign.renown().total(), @earlier_best else Int.min_value())
  }

  self = Saved {
    edition: current_edition,
    seed,
    moves: [],
    portrait: none,
    earlier_best: @earlier_best,
    unplayable: none,
  }
}

// Her renown, if she has heard the verdict and the impostor didn't have more witnesses.
spec fn Saved.renown_with_crown(self) -> Int? {
  reign = try @reign()
  if reign.stage != :ended or reign.tally().impostor > reign.tally().queen { return none }
  reign.renown().total()
}
