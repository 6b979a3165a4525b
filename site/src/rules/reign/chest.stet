// The queen's chest, which the capital and taxes fill, and which she scatters where she likes.
part of reign

pub const chest_size = 600

// The issue that the queen has scattered, and the money as it was just before.
data Scattering { number: Size, before: Coinage }

fn Reign.scatter(edit self) {
  proved require @allows(:scatter)
  claim @follows_from(old self, :scatter)

  number = @chest else panic("the chest is empty")
  @scattering = Scattering { number, before: @money }
  @money.add_pennies(number, @town, chest_size)
  @chest = none
}

fn Reign.collect_taxes(edit self) {
  proved require @just_won(:command)

  coin = @money.newest_in_reach(@town)
  @chest = coin.number
  @last_news = :taxes(coin)
}

// What `Reign.follows_from` asks of every move.

// A year in the capital fills the chest with the newest penny, whatever it held. Taxes fill it too,
// scattering empties it, and nothing else touches it.
spec fn Reign.fills_and_empties_the_chest(self, before: Reign, move: Move) -> Bool {
  match move {
    :ride_on if @town == capital => @chest == before.money.issues.size - 1
    :scatter => @chest is none
    else => @chest == (if @news() is some(:taxes(coin)) { some(coin.number) } else { before.chest })
  }
}

// A town pays exactly when it obeys her order and her chest is empty. It pays in the newest penny
// that could have reached it.
spec fn Reign.pays_taxes(self, before: Reign, move: Move) -> Bool {
  is_paid = move is :approach(habit)
    and before.errands.get(before.town) == :command
    and before.is_known_to(habit)
    and before.chest is none
  if is_paid {
    @news() == :taxes(before.money.newest_in_reach(@town))
  } else {
    @news() is not some(:taxes(_))
  }
}

// Nobody is handed any penny but the chest's by a scattering, or loses one except for that.
spec fn Reign.swaps_only_scattered_pennies(self, before: Reign, move: Move) -> Bool {
  move != :scatter
    or (before.chest is some(number) and every habit: Habit {
      @purse(@town, habit).gains_only(number, before.purse(@town, habit))
    })
}
