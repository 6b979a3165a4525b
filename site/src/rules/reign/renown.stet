// Her renown, which is added up afresh from her portraits, her meetings and the verdict.
part of reign

pub fn Reign.delight_in(self, coin: Coin) -> Int {
  proved require coronation <= coin.year <= assize_year
  claim never panics
  claim -120 <= result <= 120

  court.delight(@fortune.queen_in(coin.year), coin.portrait, @fortune.fashion(coin.number))
}

pub type Renown { pub readonly portraits: Int, pub readonly travels: Int, pub readonly crown: Int }
  // The total can't overflow.
  claim @portraits.abs() + @travels.abs() + @crown.abs() <= Int.max_value()

pub fn Renown.total(self) -> Int { @portraits + @travels + @crown }

pub fn Reign.renown(self) -> Renown {
  coins = @own_coins()
  proof sum_bounds(coins, coin => @delight_in(coin), -120, 120)
  portraits = coins.sum(coin => @delight_in(coin))
  travels = @encounters.sum(encounter => encounter.renown())

  // Without these bounds, the prover doesn't always find that the total fits.
  prove -720 <= portraits <= 720
  prove -10 * @encounters.size <= travels <= 20 * @encounters.size
  Renown {
    portraits,
    travels,
    crown: if @stage == :ended and @tally().keeps_crown() { crown_renown } else { 0 },
  }
}
