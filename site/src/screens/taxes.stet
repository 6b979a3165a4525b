// What the queen is paid by a town that has obeyed her.
import ../art/penny { Penny }
import ../rules/calendar { assize_year }
import ../rules/coinage { Coin }
import ../rules/face { likeness }
import ../rules/reign { Reign, chest_size }
import ../tales/taxes { reeve }

pub view Taxes(reign: Reign, coin: Coin) {
  <div class="news taxes">
    <p class="speech">"“{reeve(reign.town)}”"</p>
    <div class="payment">
      <Penny coin={coin}/>
      <p>
        "The reeve pays the town’s taxes: {chest_size} pennies of {coin.year}, "
        "{likeness(coin.portrait, reign.queen())}% like you."
        if reign.year() + 1 < assize_year { " You can scatter them from next year on." }
        if coin != reign.money.newest() {
          " The penny of {reign.money.newest().year} hasn’t come this far yet."
        }
      </p>
    </div>
  </div>
}
