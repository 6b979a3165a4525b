// The words of an encounter. They follow what the rules decide, and have no effect on it.
import ../rules/encounter { Outcome, Purpose }
import ../rules/face
import ../rules/realm { Town }
import ../rules/reign { Reign }
import ./claims
import ./forgers
import ./orders
import ./rumors

// `won` and `lost` are spoken by whoever the queen approaches.
pub data Tale { setting: Text, won: Text, lost: Text }

pub fn Tale.reply(self, outcome: Outcome) -> Text {
  match outcome {
    :won => @won
    :lost => @lost
    :drawn => "One’s as like as the other. I’ll swear to neither of you."
  }
}

// A town's tales take turns, so that the queen doesn't hear the same one twice running.
pub fn tale_for(reign: Reign, town: Town, purpose: Purpose) -> Tale {
  times_before = reign.encounters.count(past => {
    past.purse.town == town and past.purpose == purpose and past.purse.year < reign.year()
  })

  match purpose {
    :overhear => rumors.in_town(town)[times_before % 2]
    :command => orders.in_town(town)[times_before % 2]
    :dispute => claims.in_town(town)
    :arrest => forgers.in_town(town)
  }
}

test "a second errand of the same kind has another tale, which lasts until she rides on" {
  var reign = Reign.replay(7, [:strike(face.Face.even(3)), :travel(:crownbridge)])
  first = tale_for(reign, :crownbridge, :command)
  reign.play(:approach(:earner))
  expect tale_for(reign, :crownbridge, :command) == first
  reign.play(:ride_on)
  expect tale_for(reign, :crownbridge, :command) != first
}
