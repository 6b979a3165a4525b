// Computer players, for tests that need a reign played to some point. A player is a function that
// gives the queen's next move, and each is honest unless it's given a portrait.
import ./court { flattered }
import ./encounter { Encounter, Purpose }
import ./face { Face, Percent }
import ./outlook
import ./purse { Habit }
import ./realm { Town }
import ./reign { Move, Reign }

// Makes moves, each of which the rules have to allow.
pub fn make(edit reign: Reign, moves: [Move]) {
  for move in moves {
    expect reign.allows(move)
    reign.play(move)
  }
}

// Lets a player go on until `until` is true or the verdict is heard, and returns her moves.
pub fn play_on(
  edit reign: Reign,
  player: fn(Reign) -> Move,
  until: fn(Reign) -> Bool = has_ended,
) -> List<Move> {
  var moves = List<Move>()
  while not has_ended(reign) and not until(reign) {
    move = player(reign)
    make(edit reign, [move])
    moves.push(move)
  }

  moves
}

pub fn has_ended(reign: Reign) -> Bool { reign.stage == :ended }

// Whether she has made this year's journey, and has still to meet anyone.
pub fn has_arrived(reign: Reign, year: Int) -> Bool {
  reign.year() == year and reign.stage == :in_town
}

// The moves that a player makes in a new reign, beginning with any that are given as `opening`.
pub fn moves_of(
  seed: u32,
  player: fn(Reign) -> Move,
  until: fn(Reign) -> Bool = has_ended,
  opening: [Move] = [],
) -> List<Move> {
  var reign = Reign(seed)
  make(edit reign, opening)
  opening + play_on(edit reign, player, until: until)
}

// The reign that those moves lead to.
pub fn reign_of(
  seed: u32,
  player: fn(Reign) -> Move,
  until: fn(Reign) -> Bool = has_ended,
) -> Reign {
  var reign = Reign(seed)
  _ = play_on(edit reign, player, until: until)
  reign
}

// How often a player keeps the crown, in this many reigns with seeds from 0 up.
pub fn crowns_kept(reigns: Size, player: fn(Reign) -> Move) -> Size {
  List.filled_by(reigns, seed => reign_of(u32(seed), player)).count(it => it.tally().keeps_crown())
}

// Plays on as a visitor to one town, until she has arrived there in this year.
pub fn stay(edit reign: Reign, town: Town, year: Int, portrait: Face? = none) {
  _ = play_on(
    edit reign,
    it => visitor(it, town, portrait: portrait),
    until: it => has_arrived(it, year),
  )
}

// She spends the year in the town that she's given, and tries its errand with whoever takes
// whatever comes. She never scatters or arrests.
pub fn visitor(reign: Reign, town: Town, portrait: Face? = none) -> Move {
  match reign.stage {
    :minting => :strike(portrait else reign.queen())
    :on_the_road => :travel(town)
    :in_town if reign.errands.has(reign.town) => :approach(:earner)
    :in_town | :met => :ride_on
    :at_assize | :ended => if reign.allows(:call_witness) { :call_witness } else { :hear_verdict }
  }
}

// A visitor who never leaves Crownbridge.
pub fn homebody(reign: Reign, portrait: Face? = none) -> Move {
  visitor(reign, :crownbridge, portrait: portrait)
}

// She sees into every purse, and always finds an errand that she can win if there's one nearby.
pub fn seeker(reign: Reign, portrait: Face? = none) -> Move {
  match reign.stage {
    :on_the_road => :travel(best_town(reign))
    :in_town if winner(reign, reign.town) is some(habit) => :approach(habit)
    else => visitor(reign, reign.town, portrait: portrait)
  }
}

fn best_town(reign: Reign) -> Town {
  Town.all
      .filter(town => reign.allows(:travel(town)))
      .max_by(town => (winner(reign, town) is not none, not reign.friends.has(town)))
    else reign.town
}

fn winner(reign: Reign, town: Town) -> Habit? {
  errand = try reign.errands.get(town)
  Habit.all.first_where(habit => reign.meeting(town, errand, habit).outcome() == :won)
}

// A seeker who always flatters herself by the same percentage.
pub fn flatterer(reign: Reign, flattery: Percent) -> Move {
  seeker(reign, portrait: flattered(reign.queen(), flattery))
}

// A seeker who also makes any arrest that she'd be obeyed in, where she happens to be.
pub fn hunter(reign: Reign) -> Move {
  obedient = Habit.all.first_where(habit => {
    reign.allows(:arrest(habit)) and reign.meeting(reign.town, :arrest, habit).outcome() == :won
  })

  if obedient is some(habit) { :arrest(habit) } else { seeker(reign) }
}

// She sees only what the page shows: how many of a town's pennies are like her, and one penny of
// each purse. If she hunts, she tries every arrest that she can.
pub fn fair_player(reign: Reign, hunts: Bool) -> Move {
  match reign.stage {
    :on_the_road => :travel(
      Town.all
          .filter(town => reign.allows(:travel(town)))
          .max_by(town => promise(reign, town, hunts))
        else reign.town
    )
    :in_town if purpose_in(reign, reign.town, hunts) is some(purpose) => {
      if purpose != :overhear and reign.allows(:scatter) { return :scatter }
      habit =
        Habit.all.max_by(habit => appeal(reign.meeting(reign.town, purpose, habit))) else :earner
      if purpose == :arrest { :arrest(habit) } else { :approach(habit) }
    }
    else => visitor(reign, reign.town)
  }
}

fn purpose_in(reign: Reign, town: Town, hunts: Bool) -> Purpose? {
  if hunts and reign.known_forgers.has(town) { return :arrest }
  reign.errands.get(town)
}

fn promise(reign: Reign, town: Town, hunts: Bool) -> Int {
  share = outlook.share_like_queen(reign, town)
  worth = match purpose_in(reign, town, hunts) {
    some(:overhear) => 100 - share
    some(:command) => share
    some(:dispute | :arrest) => 100 + share
    none => return 0
  }

  worth + if reign.friends.has(town) { 0 } else { 50 }
}

fn appeal(meeting: Encounter) -> Int {
  glimpsed = meeting.purse.coins[0].portrait
  yours = face.likeness(glimpsed, meeting.queen)
  match meeting.purpose {
    :overhear => -yours
    :command | :arrest => yours
    :dispute => yours - face.likeness(glimpsed, meeting.impostor)
  }
}

// Seed 7 to the point in 1508 where she has come to Tinhollow. If she's honest, its widow will tell
// her of its forger.
pub fn moves_to_tinhollow(portrait: Face? = none) -> List<Move> {
  moves_of(
    7,
    reign => {
      town: Town = match reign.year() {
        1501..=1506 => :crownbridge
        1507 => :fleecing
        else => :tinhollow
      }

      visitor(reign, town, portrait: portrait)
    },
    until: reign => has_arrived(reign, 1508),
  )
}

// Seed 7 to the point in 1511 where a goddess has come to overhear a truth in Fleecing.
pub fn moves_to_fleecing() -> List<Move> {
  moves_of(
    7,
    reign => {
      town: Town = if reign.year() <= 1505 { :crownbridge } else { :fleecing }
      visitor(reign, town, portrait: Face.even(0))
    },
    until: reign => has_arrived(reign, 1511),
  )
}
