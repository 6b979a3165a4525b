// The Great Assize, at which one witness from each town says who is queen.
import ./encounter { Encounter }
import ./judgment { Backing, backing, closest }

pub const crown_renown = 100

// The queen calls the witness for a town that's her friend, and the impostor calls the rest. Each
// picks whoever's purse suits her best, which is all that friendship can buy.
pub fn choose_witness(candidates: [Encounter], is_friend: Bool) -> Encounter {
  require candidates.size > 0
  claim candidates.has(result)
  claim every other in candidates { suits_the_caller(result, other, is_friend) }
  claim every other in candidates {
    if is_friend { lead(result) >= lead(other) } else { lead(result) <= lead(other) }
  }

  candidates.max_by(witness => if is_friend { lead(witness) } else { -lead(witness) })
    else panic("there's always a candidate")
}

// Whoever calls a witness wouldn't have had a better vote from the other person.
pub spec fn suits_the_caller(witness: Encounter, other: Encounter, is_friend: Bool) -> Bool {
  (caller, rival) = if is_friend {
    (Backing.queen, Backing.impostor)
  } else {
    (Backing.impostor, Backing.queen)
  }

  (vote(witness) == caller or vote(other) != caller)
    and (vote(witness) != rival or vote(other) == rival)
}

pub spec fn vote(witness: Encounter) -> Backing {
  backing(witness.purse.coins, witness.queen, witness.impostor)
}

// How much closer the queen's likeness is than the impostor's.
fn lead(witness: Encounter) -> Int {
  claim (result > 0) == (vote(witness) == :queen) and (result < 0) == (vote(witness) == :impostor)

  for_queen = closest(witness.purse.coins, witness.queen) else return 0
  for_impostor = closest(witness.purse.coins, witness.impostor) else return 0
  for_queen.likeness - for_impostor.likeness
}

pub data Tally { queen: Size, impostor: Size }

// Each witness counts for the one that they back, and one who backs neither counts for nobody.
pub fn tally(witnesses: [Encounter]) -> Tally {
  proved require every witness in witnesses { witness.purpose == :dispute }
  claim result.queen == witnesses.count(witness => vote(witness) == :queen)
  claim result.impostor == witnesses.count(witness => vote(witness) == :impostor)

  Tally {
    queen: witnesses.count(witness => witness.outcome() == :won),
    impostor: witnesses.count(witness => witness.outcome() == :lost),
  }
}

// On a tie, the crown stays on the head that it's on.
pub fn Tally.keeps_crown(self) -> Bool { @queen >= @impostor }

pub proof fn only_more_witnesses_take_the_crown(votes: Tally) {
  claim votes.keeps_crown() != (votes.impostor > votes.queen)
}

expect Tally { queen: 4, impostor: 4 }.keeps_crown()
expect not Tally { queen: 4, impostor: 5 }.keeps_crown()
