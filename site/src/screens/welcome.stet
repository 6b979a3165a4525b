// The first screen, which shows the whole idea: a face that ages beside a penny that doesn't.
import ../art/penny { Cameo, Penny }
import ../game
import ../rules/calendar { Year, assize_year, coronation }
import ../rules/coinage { Coin }
import ../rules/face { likeness }
import ../rules/fortune { Fortune }
import ../rules/judgment { passes_for }
import ./parts { figure }

pub view Welcome() {
  var year: Year = coronation
  live fortune = Fortune(7)
  live face = @fortune.queen_in(@year)
  live coin = Coin { number: 1, year: coronation, portrait: @fortune.queen_in(coronation) }

  task grow_old {
    if Window.matches_media("(prefers-reduced-motion: reduce)") {
      @year = assize_year
      return
    }

    await sleep(1s)
    while @year < assize_year {
      @year += 1
      await sleep(220ms)
    }
  }

  <main class="welcome">
    <h1>"The Face on the Penny"</h1>
    <div class="pair">
      <figure>
        <Cameo face={@face} label="The queen, growing older"/>
        <figcaption>"You, in {@year}"</figcaption>
      </figure>
      <p class="gap" class.hers={not passes_for(@coin, @face)}>
        <b>"{likeness(@coin.portrait, @face)}% alike"</b>
        <span class="speech">
          if passes_for(@coin, @face) { "“God save the queen!”" } else { "“And who might you be?”" }
        </span>
      </p>
      <figure>
        <Penny coin={@coin}/>
        <figcaption>"You, as far as anyone knows"</figcaption>
      </figure>
    </div>
    <p class="premise">
      "Your subjects have only ever seen you on money. Tell the mint how you should look, then "
      "travel a realm that knows you only where the pennies still do. In thirty years, you’ll "
      "have to prove who you are."
    </p>
    if game.unplayable is some(save) {
      <p class="hers" role="alert">
        match save.reason {
          :damaged => "Your saved reign couldn’t be read. "
          :other_edition => "Your saved reign was played by other rules, and can’t go on. "
        }
        if game.earlier_best is some(best) {
          "Taking the crown begins a new one, and your record of {figure(best)} is kept."
        } else {
          "Taking the crown begins a new one, and a new record."
        }
      </p>
    }
    <button class="primary" on.click={game.begin(none)}>"Take the crown"</button>
    <p class="hint">"A reign takes about ten minutes, and is saved as you go."</p>
  </main>
}
