// The Great Assize, at which one witness from each town says who is queen.
import ./encounter { Encounter }
import ./judgment { closest }

pub const crown_renown = 100

// The queen calls the witness for a town that's her friend, and the impostor calls the rest. Each
// picks whoever's purse suits her best, which is all that friendship can buy.
pub fn choose_witness(candidates: [Encounter], is_friend: Bool) -> Encounter {
  require candidates.size > 0
  claim candidates.has(result)
  claim every other in candidates {
    if is_friend { lead(result) >= lead(other) } else { lead(result) <= lead(other) }
  }

  candidates.max_by(witness => if is_friend { lead(witness) } else { -lead(witness) })
    else panic("there's always a candidate")
}

// How much closer the queen's likeness is than the impostor's.
fn lead(witness: Encounter) -> Int {
  for_queen = closest(witness.purse.coins, witness.queen) else return 0
  for_impostor = closest(witness.purse.coins, witness.impostor) else return 0
  for_queen.likeness - for_impostor.likeness
}

pub data Tally { queen: Size, impostor: Size }

pub fn tally(witnesses: [Encounter]) -> Tally {
  Tally {
    queen: witnesses.count(witness => witness.outcome() == :won),
    impostor: witnesses.count(witness => witness.outcome() == :lost),
  }
}

// On a tie, the crown stays on the head that it's on.
pub fn Tally.keeps_crown(self) -> Bool { @queen >= @impostor }

expect Tally { queen: 4, impostor: 4 }.keeps_crown()
expect not Tally { queen: 4, impostor: 5 }.keeps_crown()
