// What the queen is shown of the forgers that she has heard of.
import icons { Icon }
import ../art/penny { Penny }
import ../rules/realm { Town }
import ../rules/reign { Reign }
import ../tales/forgers

pub view ForgerMark() {
  <span class="forger-mark"><Icon name={icons.anvil}/>"Forger"</span>
}

// The penny that's being copied in the town where she is, if she knows of its forger.
pub view Forgery(reign: Reign) {
  if reign.known_forgers.has(reign.town) {
    coin = reign.copied_penny()
    <div class="forgery">
      <Penny coin={coin}/>
      <p><ForgerMark/> " He’s here, copying the penny of {coin.year}."</p>
    </div>
  }
}

pub view Gossip(about: Town) {
  <div class="news gossip">
    <p class="speech">"“{forgers.gossip(about)}”"</p>
    <p>"You have learned of a forger in " <b>{about.title}</b> "."</p>
  </div>
}
