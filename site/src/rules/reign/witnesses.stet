// The witnesses whom the towns send to the assize.
part of reign

fn Reign.witness_from(self, town: Town) -> Encounter {
  var candidates = List<Encounter>()
  for habit in Habit.all { candidates.push(@meeting(town, :dispute, habit)) }
  choose_witness(candidates, @friends.has(town))
}

pub fn Reign.tally(self) -> Tally {
  claim result.queen == @witnesses.count(witness => vote(witness) == :queen)
  claim result.impostor == @witnesses.count(witness => vote(witness) == :impostor)

  tally(@witnesses)
}

// What `Reign.follows_from` asks of every move.

// Each call adds one witness, and testimony stands once it's given.
spec fn Reign.keeps_testimony(self, before: Reign, move: Move) -> Bool {
  @witnesses.size == before.witnesses.size + (if move == :call_witness { 1 } else { 0 })
    and @witnesses[..before.witnesses.size] == before.witnesses
}
