// One meeting between the queen and one of her subjects, and how it turns out.
import ./face { Face, likeness }
import ./judgment { backing, recognizes }
import ./purse { Habit, Purse }

// What a meeting is for.
pub type Purpose = overhear | command | dispute | arrest

// What a town can ask of the queen. An arrest is always her own idea.
pub type Errand = Purpose where it != :arrest

pub type Outcome = won | lost | drawn

pub data Encounter { purpose: Purpose, habit: Habit, purse: Purse, queen: Face, impostor: Face }

pub fn Encounter.outcome(self) -> Outcome {
  spec is_known = any coin in @purse.coins { likeness(coin.portrait, @queen) >= 80 }
  claim if @purpose == :overhear {
    result == (if is_known { :lost } else { :won })
  }

  claim if @purpose is :command | :arrest {
    result == (if is_known { :won } else { :lost })
  }

  claim if @purpose == :dispute {
    (result == :won) == (backing(@purse.coins, @queen, @impostor) == :queen)
      and (result == :lost) == (backing(@purse.coins, @queen, @impostor) == :impostor)
  }

  match @purpose {
    :overhear => if recognizes(@purse.coins, @queen) { :lost } else { :won }
    :command | :arrest => if recognizes(@purse.coins, @queen) { :won } else { :lost }
    :dispute => match backing(@purse.coins, @queen, @impostor) {
      :queen => :won
      :impostor => :lost
      :neither => :drawn
    }
  }
}

pub fn Encounter.renown(self) -> Int {
  claim -10 <= result <= 20

  renown_for(@purpose, @outcome())
}

pub table renown_for(purpose: Purpose, outcome: Outcome) -> Int {
  :dispute | :won  => 20
  :dispute | :lost => -10
  :arrest  | :won  => 20
  _        | :won  => 10
  _        | _     => 0
}
