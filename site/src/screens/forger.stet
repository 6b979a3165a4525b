// What the queen is shown of the forgers that she has heard of.
import icons { Icon }
import ../art/anvil { Anvil }
import ../art/penny { Penny }
import ../rules/realm { Town }
import ../rules/reign { Reign, Restrike }
import ../tales/forgers

pub view ForgerMark() {
  <span class="forger-mark"><Anvil/><span>"Forger"</span></span>
}

// The penny that's being copied in the town where she is, if she knows of its forger.
pub view Forgery(reign: Reign) {
  if reign.known_forgers.has(reign.town) {
    coin = reign.copied_penny()
    <div class="forgery">
      <Penny coin={coin}/>
      <p><ForgerMark/> " He’s here, copying the penny of {coin.year}."</p>
    </div>
  }
}

pub view Gossip(about: Town) {
  <div class="news gossip">
    <p class="speech">"“{forgers.gossip(about)}”"</p>
    <p>"You have learned of a forger in " <b>{about.title}</b> "."</p>
  </div>
}

pub view Restriking(reign: Reign, restrike: Restrike) {
  live pennies = reign.money.issues[restrike.from.number].spread.at(reign.town)

  <div class="news restrike">
    <div class="coins">
      <Penny coin={restrike.from}/>
      if restrike.from != restrike.to {
        <Icon name={icons.arrow_right}/>
        <Penny coin={restrike.to}/>
      }
    </div>
    <p>
      if restrike.from == restrike.to {
        "He was copying the penny of {restrike.from.year}. No other here is more like you, so nothing will be struck again."
      } else {
        "At the year’s end, the town’s {@pennies.with_noun("penny", "pennies")} of {restrike.from.year} will be struck again as the penny of {restrike.to.year}."
      }
    </p>
  </div>
}

// After the verdict, every forger of the reign.
pub view Reckoning(reign: Reign) {
  <section class="reckoning">
    <h3>"Nan’s forgers"</h3>
    <ul>
      for arrest in reign.arrests() key arrest.purse.year {
        <li class="caught">
          <Icon name={icons.gavel}/>
          "Caught in {arrest.purse.town.title}, {arrest.purse.year}"
        </li>
      }
      for town in reign.forgers_at_large() {
        <li class="at-large"><Anvil/>"At large in {town.title}"</li>
      }
    </ul>
  </section>
}
