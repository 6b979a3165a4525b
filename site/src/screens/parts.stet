// Small pieces that several screens share.
import ../game
import ../rules/reign { Move }

pub fn signed(number: Int) -> Text {
  if number < 0 { "−{number.abs()}" } else { "+{number}" }
}

// A screen's title takes the focus, so that a screen reader follows the game, and so that holding
// Enter down can't rush through it.
pub view Title(children: view()) {
  <h2 class="screen-title" tabindex="-1" autofocus>children()</h2>
}

pub view MoveButton(move: Move, children: view(), ...button) {
  <button on.click={game.play_once(event, move)} ...>children()</button>
}
