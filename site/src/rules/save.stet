// What's kept between visits. A reign is saved as its seed and its moves, and is played again from
// those, so nothing in storage can put the realm in a state that the rules wouldn't reach.
//
// Every tab shares the one save, and a tab may be behind. So each change says what the player was
// looking at, and is dropped if the save has gone on from there.
import json { Json }
import ./face { Face }
import ./reign { Move, Reign }

// The edition of the rules in this build. README.md says when it has to go up.
pub const current_edition = 3

pub type Reason = damaged | other_edition

// A save that isn't played back. Its text stays in storage until a new reign replaces it.
pub data Unplayable { reason: Reason, text: Text }

pub data Saved {
  // A save that names no edition is of the first, whichever is current.
  edition: Int = 1,
  // There's no seed until the first coronation.
  seed: u32? = none,
  moves: List<Move> = [],
  // What she has made of the die, if she's at the mint and has touched it.
  portrait: Face? = none,
  earlier_best: Int? = none,
  // If this is set, the record is all that was taken from the save.
  unplayable: Unplayable? = none,
}

pub Saved is Json { skip unplayable }

// These are each read by themselves, so that nothing else in a save can spoil them.
data Edition is Json { edition: Int = 1 }
data Record is Json { earlier_best: Int? = none }

pub fn Saved.from_text(text: Str) -> Saved {
  // There's either a save of these rules, or a reason why not and no reign to play back.
  claim match result.unplayable {
    none =>
      result.edition == current_edition and (result.seed is not none or result.moves.is_empty())
    some(it) => result.seed is none and it.text == text
  }

  if json.try_decode<Saved>(text) is some(saved)
      and saved.edition == current_edition
      and (saved.seed is not none or saved.moves.is_empty()) {
    return saved
  }

  is_other = json.try_decode<Edition>(text) is some(it) and it.edition != current_edition
  Saved {
    earlier_best: json.try_decode<Record>(text)?.earlier_best,
    unplayable: Unplayable { reason: if is_other { :other_edition } else { :damaged }, text },
  }
}

pub fn Saved.to_text(self) -> Text {
  if @unplayable is some(it) { it.text } else { json.encode(self) }
}

pub fn Saved.reign(self) -> Reign? {
  claim never panics
  claim terminates

  @seed.map(seed => Reign.replay(seed, @moves))
}

// A replay skips a move that the rules forbid. Only damage puts one in a save now, but a tab that
// was behind once could, and such a reign still plays on.
pub fn Saved.has_forbidden_move(self) -> Bool {
  var reign = Reign(@seed else return false)
  for move in @moves {
    if not reign.allows(move) { return true }
    reign.play(move)
  }

  false
}

fn Saved.is_still_at(self, seen: Saved) -> Bool { @seed == seen.seed and @moves == seen.moves }

pub fn Saved.play(edit self, move: Move, seen: Saved) {
  claim if old @is_still_at(seen) {
    identical(self, Saved { ..old self, moves: old @moves + [move], portrait: none })
  } else {
    identical(self, old self)
  }

  if not @is_still_at(seen) { return }
  @moves.push(move)
  @portrait = none
}

pub fn Saved.engrave(edit self, portrait: Face, seen: Saved) {
  claim identical(
    self,
    if old @is_still_at(seen) { Saved { ..old self, portrait } } else { old self },
  )

  if @is_still_at(seen) { @portrait = portrait }
}

// Begins a new reign in place of the one whose seed is `after`, or of the unplayable save she saw.
pub fn Saved.begin(edit self, seed: u32, after: u32?, told_of: Unplayable?) {
  spec is_chosen = old @seed == after and old @unplayable == told_of
  claim if is_chosen {
    @seed == seed
      and @moves.is_empty()
      and @portrait is none
      and @edition == current_edition
      and @unplayable is none
  } else {
    identical(self, old self)
  }

  // The record is never lost or lowered.
  claim if old @earlier_best is some(before) { @earlier_best is some(best) and best >= before }

  // Only a kept crown changes the record, and then to that reign's renown. None is overlooked.
  spec earned = (old self).renown_with_crown()
  claim @earlier_best == old @earlier_best or (earned is not none and @earlier_best == earned)
  claim if is_chosen and earned is some(renown) { @earlier_best is some(best) and best >= renown }

  if @seed != after or @unplayable != told_of { return }
  if @reign() is some(reign) and reign.stage == :ended and reign.tally().keeps_crown() {
    @earlier_best = max(reign.renown().total(), @earlier_best else Int.min_value())
  }

  self = Saved {
    edition: current_edition,
    seed,
    moves: [],
    portrait: none,
    earlier_best: @earlier_best,
    unplayable: none,
  }
}

// Her renown, if she has heard the verdict and the impostor didn't have more witnesses.
spec fn Saved.renown_with_crown(self) -> Int? {
  reign = try @reign()
  if reign.stage != :ended or reign.tally().impostor > reign.tally().queen { return none }
  reign.renown().total()
}
