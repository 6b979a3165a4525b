// One meeting between the queen and one of her subjects, and how it turns out.
import ./face { Face, likeness }
import ./judgment { backing, recognizes }
import ./purse { Habit, Purse }

// A town's own errand is one of the first three. An arrest is the queen's idea.
pub type Errand = overhear | command | dispute | arrest
pub type Outcome = won | lost | drawn

pub data Encounter { errand: Errand, habit: Habit, purse: Purse, queen: Face, impostor: Face }

pub fn Encounter.outcome(self) -> Outcome {
  spec is_known = any coin in @purse.coins { likeness(coin.portrait, @queen) >= 80 }
  claim if @errand == :overhear {
    result == (if is_known { :lost } else { :won })
  }

  claim if @errand is :command | :arrest {
    result == (if is_known { :won } else { :lost })
  }

  claim if @errand == :dispute {
    (result == :won) == (backing(@purse.coins, @queen, @impostor) == :queen)
      and (result == :lost) == (backing(@purse.coins, @queen, @impostor) == :impostor)
  }

  match @errand {
    :overhear => if recognizes(@purse.coins, @queen) { :lost } else { :won }
    :command | :arrest => if recognizes(@purse.coins, @queen) { :won } else { :lost }
    :dispute => match backing(@purse.coins, @queen, @impostor) {
      :queen => :won
      :impostor => :lost
      :neither => :drawn
    }
  }
}

pub fn Encounter.renown(self) -> Int {
  claim -10 <= result <= 20

  renown_for(@errand, @outcome())
}

pub table renown_for(errand: Errand, outcome: Outcome) -> Int {
  :dispute | :won  => 20
  :dispute | :lost => -10
  :arrest  | :won  => 20
  _        | :won  => 10
  _        | _     => 0
}
