// Figures that help the queen to plan. None of them decides anything.
must not panic

import ./calendar { Year, assize_year }
import ./face { Face, Percent, likeness }
import ./coinage { Coin, Coinage }
import ./judgment { passes_for, recognition }
import ./realm { Town }
import ./reign { Reign }
import ./trade { most_pennies }

pub data Forecast { key year: Year, likeness: Percent }

pub fn Forecast.passes(self) -> Bool { @likeness >= recognition }

// How like the queen a portrait will be in each year, from now until the assize.
pub fn forecast(reign: Reign, portrait: Face) -> List<Forecast> {
  claim result.size == assize_year - reign.money.year + 1
  claim every ahead, entry in result {
    entry.year == reign.money.year + ahead
      and entry.likeness == likeness(portrait, reign.fortune.queen_in(entry.year))
      and entry.passes() == (entry.likeness >= 80)
  }

  List.filled_by(assize_year - reign.year() + 1, ahead => {
    year: Year = reign.year() + ahead
    Forecast { year, likeness: likeness(portrait, reign.fortune.queen_in(year)) }
  })
}

// The first and last year of each unbroken run in which the portrait passes for her.
pub fn passing_spans(forecasts: [Forecast]) -> List<(Year, Year)> {
  var spans = List<(Year, Year)>()
  for forecast in forecasts.filter(it => it.passes()) {
    if spans.last() is some((_, until)) and until == forecast.year - 1 {
      spans[spans.size - 1].1 = forecast.year
    } else {
      spans.push((forecast.year, forecast.year))
    }
  }

  spans
}

test "a gap in the years splits a span" {
  likenesses: List<Percent> = [79, 80, 90, 79, 80, 60]
  forecasts = List.filled_by(6, i => Forecast { year: 1501 + i, likeness: likenesses[i] })
  expect passing_spans(forecasts) == [(1502, 1503), (1505, 1505)]
}

// The share of a town's pennies that would be taken for the queen's portrait today.
pub fn share_like_queen(reign: Reign, town: Town) -> Percent {
  // A player can rely on 0% and 100%: no penny in the town passes for her, or every one does.
  claim (result == 0) == every issue in reign.money.issues {
    issue.spread.at(town) == 0 or likeness(issue.coin.portrait, reign.queen()) < 80
  }

  claim if result == 100 {
    every issue in reign.money.issues {
      issue.spread.at(town) == 0 or likeness(issue.coin.portrait, reign.queen()) >= 80
    }
  }

  share_of(reign.money, town, coin => passes_for(coin, reign.queen()))
}

pub fn share_of(money: Coinage, town: Town, counts: fn(Coin) -> Bool) -> Percent {
  proof sum_le(
    money.issues,
    issue => if counts(issue.coin) { issue.spread.at(town) } else { 0 },
    issue => issue.spread.total(),
  )
  part = money.issues.sum(issue => if counts(issue.coin) { issue.spread.at(town) } else { 0 })
  percent(part, money.pennies_in(town))
}

// Players take 0% and 100% for certainties, so nothing else is rounded to them.
fn percent(part: Int, whole: Int) -> Percent {
  require 0 <= part <= whole <= most_pennies
  claim (result == 0) == (part == 0)
  claim (result == 100) == (0 < part == whole)

  if part == 0 { return 0 }
  if part == whole { return 100 }
  ((part * 100 + whole / 2) / whole).clamp(1, 99)
}

expect [percent(1, 900), percent(2, 3), percent(899, 900)] == [1, 67, 99]

pub fn commonest_coin(money: Coinage, town: Town) -> Coin {
  claim any issue in money.issues {
    issue.coin == result
      and every other in money.issues { other.spread.at(town) <= issue.spread.at(town) }
  }

  money.issues.max_by(issue => issue.spread.at(town))?.coin else panic("there's always an issue")
}
