// Figures that help the queen to plan. None of them decides anything.
import ./calendar { Year, assize_year }
import ./face { Face, Percent, likeness }
import ./judgment { recognition }
import ./reign { Reign }

pub data Forecast { key year: Year, likeness: Percent }

pub fn Forecast.passes(self) -> Bool { @likeness >= recognition }

// How like the queen a portrait will be in each year, from now until the assize.
pub fn forecast(reign: Reign, portrait: Face) -> List<Forecast> {
  List.filled_by(assize_year - reign.year() + 1, ahead => {
    year: Year = reign.year() + ahead
    Forecast { year, likeness: likeness(portrait, reign.fortune.queen_in(year)) }
  })
}

// The first and last year of each unbroken run in which the portrait passes for her.
pub fn passing_spans(forecasts: [Forecast]) -> List<(Year, Year)> {
  var spans = List<(Year, Year)>()
  for forecast in forecasts.filter(it => it.passes()) {
    if spans.last() is some((_, until)) and until == forecast.year - 1 {
      spans[spans.size - 1].1 = forecast.year
    } else {
      spans.push((forecast.year, forecast.year))
    }
  }

  spans
}

test "a gap in the years splits a span" {
  likenesses: List<Percent> = [79, 80, 90, 79, 80, 60]
  forecasts = List.filled_by(6, i => Forecast { year: 1501 + i, likeness: likenesses[i] })
  expect passing_spans(forecasts) == [(1502, 1503), (1505, 1505)]
}
