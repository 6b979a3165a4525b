// The verdict, and the reign's pennies beside the faces that sat for them.
import ../art/penny { Cameo, Penny }
import ../game
import ../rules/face { likeness }
import ../rules/reign { Reign }
import ../tales/epitaph { epitaph }
import ./forger { Reckoning }
import ./parts { Title, figure, signed }

pub view Ending(reign: Reign) {
  live tally = reign.tally()
  live renown = reign.renown()
  live memory = epitaph(reign)

  <main class="ending">
    <header class="scene">
      <p class="verdict" class.hers={not @tally.keeps_crown()}>
        if @tally.keeps_crown() {
          "You keep the crown, {@tally.queen} to {@tally.impostor}"
        } else {
          "Nan Simnel takes the crown, {@tally.impostor} to {@tally.queen}"
        }
      </p>
      <Title>"Aldith {@memory.title}"</Title>
      <p class="setting">{@memory.words}</p>
    </header>
    <ol class="cabinet" aria-label="Your faces and your pennies">
      for coin in reign.own_coins() key coin.number {
        sitter = reign.fortune.queen_in(coin.year)
        <li>
          <Cameo face={sitter} label="Your face in {coin.year}"/>
          <Penny coin={coin}/>
          <span>"{coin.year}: {likeness(coin.portrait, sitter)}% true"</span>
        </li>
      }
    </ol>
    <Reckoning reign={reign}/>
    <dl class="figures">
      <div><dt>"Portraits"</dt><dd>{signed(@renown.portraits)}</dd></div>
      <div><dt>"Travels"</dt><dd>{signed(@renown.travels)}</dd></div>
      <div><dt>"The crown"</dt><dd>{signed(@renown.crown)}</dd></div>
      <div class="total"><dt>"Renown"</dt><dd>{figure(@renown.total())}</dd></div>
      if game.earlier_best is some(best) {
        <div><dt>"Your best before"</dt><dd class="record">{figure(best)}</dd></div>
      }
    </dl>
    if not @tally.keeps_crown() {
      <p class="hint">"A reign that loses the crown sets no record."</p>
    }
    <button class="primary" on.click={game.begin(game.seed)}>"Reign again"</button>
  </main>
}
