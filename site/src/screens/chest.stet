// The chest of new pennies that the queen can carry from the mint to a town of her choosing.
import icons { Icon }
import ../art/penny { Penny }
import ../rules/face { likeness }
import ../rules/reign { Reign, chest_size }
import ./parts { MoveButton }

pub view Chest(reign: Reign) {
  // The tabindex catches the focus when the button goes.
  <div class="chest" tabindex="-1">
    if reign.chest is some(number) {
      coin = reign.money.issues[number].coin
      <Penny coin={coin}/>
      <p>
        "Your chest holds {chest_size} pennies of {coin.year}, "
        "{likeness(coin.portrait, reign.queen())}% like you."
      </p>
      if reign.allows(:scatter) {
        <MoveButton move={:scatter}>"Scatter them here"</MoveButton>
      }
    } else {
      <Icon name={icons.coins}/>
      <p class="hint">
        "Your chest is empty. A year in Crownbridge fills it with the newest penny. Or give an order, "
        "and a town that obeys will fill it with taxes."
      </p>
    }
  </div>
}
