// Simple players, for tests that need a reign played to some point.
import ./court { flattered }
import ./encounter { Encounter, Errand }
import ./face { Face, Percent }
import ./outlook
import ./purse { Habit }
import ./realm { Town }
import ./reign { Move, Reign, Stage }

// The next move of a queen who always flatters herself by the same percentage, and who always finds
// an errand that she can win if there's one nearby.
pub fn next_move(reign: Reign, flattery: Percent) -> Move {
  match reign.stage {
    :minting => :strike(flattered(reign.queen(), flattery))
    :on_the_road => :travel(best_town(reign))
    :in_town if reign.errands.has(reign.town) => :approach(winner(reign, reign.town) else :earner)
    :in_town | :met => :ride_on
    :at_assize | :ended => if reign.allows(:call_witness) { :call_witness } else { :hear_verdict }
  }
}

// The same queen, but honest, who also makes any arrest that she'd be obeyed in where she happens
// to be.
pub fn hunting_move(reign: Reign) -> Move {
  obedient = Habit.all.first_where(habit => {
    reign.allows(:arrest(habit)) and reign.meeting(reign.town, :arrest, habit).outcome() == :won
  })

  if obedient is some(habit) { :arrest(habit) } else { next_move(reign, 0) }
}

fn best_town(reign: Reign) -> Town {
  Town.all
      .filter(town => reign.allows(:travel(town)))
      .max_by(town => (winner(reign, town) is not none, not reign.friends.has(town)))
    else reign.town
}

fn winner(reign: Reign, town: Town) -> Habit? {
  errand = try reign.errands.get(town)
  Habit.all.first_where(habit => reign.meeting(town, errand, habit).outcome() == :won)
}

// The moves of a queen who does whatever `choose` says, until the verdict or until `is_done`.
pub fn moves_of(seed: u32, choose: fn(Reign) -> Move, is_done: fn(Reign) -> Bool) -> List<Move> {
  var reign = Reign(seed), moves = List<Move>()
  while reign.stage != :ended and not is_done(reign) {
    move = choose(reign)
    expect reign.allows(move)
    reign.play(move)
    moves.push(move)
  }

  moves
}

pub fn moves_until(seed: u32, flattery: Percent, is_done: fn(Reign) -> Bool) -> List<Move> {
  moves_of(seed, reign => next_move(reign, flattery), is_done)
}

pub fn whole_reign(seed: u32, flattery: Percent) -> Reign {
  Reign.replay(seed, moves_until(seed, flattery, _ => false))
}

// The moves of a queen who spends each year where `town_in` says, approaches whoever takes whatever
// comes, and never scatters.
pub fn moves_by_plan(
  seed: u32,
  portrait_in: fn(Reign) -> Face,
  town_in: fn(Int) -> Town,
  is_done: fn(Reign) -> Bool,
) -> List<Move> {
  moves_of(
    seed,
    reign => match reign.stage {
      :minting => :strike(portrait_in(reign))
      :on_the_road => :travel(town_in(reign.year()))
      :in_town if reign.errands.has(reign.town) => :approach(:earner)
      else => next_move(reign, 0)
    },
    is_done,
  )
}

pub fn make(edit reign: Reign, moves: [Move]) {
  for move in moves {
    expect reign.allows(move)
    reign.play(move)
  }
}

// Ends the year, and stays in a town until she has come to it in this one. She tries each errand
// that she finds on the way, and any penny that she strikes is honest, unless `portrait` is given.
pub fn stay(edit reign: Reign, town: Town, until: Int, portrait: Face? = none) {
  while reign.year() < until {
    reign.play(:approach(:earner))
    make(edit reign, [:ride_on])
    reign.play(:strike(portrait else reign.queen()))
    make(edit reign, [:travel(town)])
  }
}

pub fn counts_in(reign: Reign, town: Town) -> List<Int> {
  reign.money.issues.map(issue => Int(issue.spread.at(town)))
}

// A whole reign of seed 7, in which she never leaves Crownbridge.
pub fn moves_at_home(portrait_in: fn(Reign) -> Face) -> List<Move> {
  moves_by_plan(7, portrait_in, _ => :crownbridge, _ => false)
}

// A whole reign of seed 7, in which she goes from one errand to the next.
pub fn moves_on_tour(portrait_in: fn(Reign) -> Face) -> List<Move> {
  moves_of(
    7,
    reign => {
      if reign.stage == :minting { :strike(portrait_in(reign)) } else { next_move(reign, 0) }
    },
    _ => false,
  )
}

// Seed 7 to the point in 1508 where an honest queen has come to Tinhollow, whose widow will tell
// her of its forger.
pub fn moves_to_tinhollow() -> List<Move> {
  moves_by_plan(
    7,
    reign => reign.queen(),
    year => if year <= 1506 { :crownbridge } else if year == 1507 { :fleecing } else { :tinhollow },
    reign => reign.year() == 1508 and reign.stage == :in_town,
  )
}

// Seed 7 to the point in 1511 where a goddess has come to overhear a truth in Fleecing.
pub fn moves_to_fleecing() -> List<Move> {
  moves_by_plan(
    7,
    _ => Face.even(0),
    year => if year <= 1505 { :crownbridge } else { :fleecing },
    reign => reign.year() == 1511 and reign.stage == :in_town,
  )
}

// The next move of an honest queen who sees only what the page shows: how many of a town's pennies
// are like her, and one penny of each purse. If she hunts, she tries every arrest that she can.
pub fn fair_move(reign: Reign, hunts: Bool) -> Move {
  match reign.stage {
    :on_the_road => :travel(
      Town.all
          .filter(town => reign.allows(:travel(town)))
          .max_by(town => promise(reign, town, hunts))
        else reign.town
    )
    :in_town if purpose(reign, reign.town, hunts) is some(errand) => {
      if errand != :overhear and reign.allows(:scatter) { return :scatter }
      habit =
        Habit.all.max_by(habit => appeal(reign.meeting(reign.town, errand, habit))) else :earner
      if errand == :arrest { :arrest(habit) } else { :approach(habit) }
    }
    else => next_move(reign, 0)
  }
}

fn purpose(reign: Reign, town: Town, hunts: Bool) -> Errand? {
  if hunts and reign.known_forgers.has(town) { return :arrest }
  reign.errands.get(town)
}

fn promise(reign: Reign, town: Town, hunts: Bool) -> Int {
  share = outlook.share_like_queen(reign, town)
  worth = match purpose(reign, town, hunts) {
    some(:overhear) => 100 - share
    some(:command) => share
    some(:dispute | :arrest) => 100 + share
    none => return 0
  }

  worth + if reign.friends.has(town) { 0 } else { 50 }
}

fn appeal(meeting: Encounter) -> Int {
  glimpsed = meeting.purse.coins[0].portrait
  yours = face.likeness(glimpsed, meeting.queen)
  match meeting.errand {
    :overhear => -yours
    :command | :arrest => yours
    :dispute => yours - face.likeness(glimpsed, meeting.impostor)
  }
}
