// The purse is opened, and its pennies are held up to the queen's face.
import ../art/penny { Cameo, Impostor, Penny }
import ../art/subject { Subject }
import ../rules/encounter { Encounter, Outcome, Purpose }
import ../rules/face { likeness }
import ../rules/judgment { closest, passes_for }
import ../rules/reign { Reign }
import ../tales/folk { person }
import ../tales/tale { tale_for }
import ./forger { Forgery, Gossip, Restriking }
import ./parts { MoveButton, signed }
import ./taxes { Taxes }
import ./town { Scene, headwear_for }

pub view Meeting(reign: Reign, encounter: Encounter) {
  live outcome = encounter.outcome()
  live standing = if reign.friends.has(reign.town) {
    "is your friend"
  } else {
    "is not your friend"
  }

  <main class="meeting">
    <Scene reign={reign} purpose={encounter.purpose}/>
    <Comparison encounter={encounter}/>
    <section class="outcome {@outcome.name}">
      <h3>{headline(encounter.purpose, @outcome)}</h3>
      <p class="speech">"“{tale_for(reign, reign.town, encounter.purpose).reply(@outcome)}”"</p>
      <p class="reward">
        if encounter.renown() != 0 { "{signed(encounter.renown())} renown. " }
        "{reign.town.title} {@standing}."
      </p>
      match reign.news() {
        some(:taxes(coin)) => <Taxes reign={reign} coin={coin}/>
        some(:gossip(town)) => <Gossip about={town}/>
        some(:restrike(restrike)) => <Restriking reign={reign} restrike={restrike}/>
        none => {}
      }
      <Forgery reign={reign}/>
    </section>
    <MoveButton class="primary" move={:ride_on}>"Let the year pass"</MoveButton>
  </main>
}

pub table headline(purpose: Purpose, outcome: Outcome) -> Str {
  :overhear | :won   => "Taken for nobody, and told the truth"
  :overhear | _      => "Recognized, and told nothing"
  :command  | :won   => "Recognized, and obeyed"
  :command  | _      => "Taken for nobody, and ignored"
  :dispute  | :won   => "The witness backs you"
  :dispute  | :lost  => "The witness backs Nan Simnel"
  :dispute  | :drawn => "The witness backs neither of you"
  :arrest   | :won   => "Recognized, and the forger is taken"
  :arrest   | _      => "Taken for nobody, and the forger works on"
}

pub view Comparison(encounter: Encounter) {
  live coins = encounter.purse.coins
  live is_dispute = encounter.purpose == :dispute
  live yours = closest(@coins, encounter.queen)?.position
  live hers = if @is_dispute { closest(@coins, encounter.impostor)?.position } else { none }

  <div class="comparison">
    <figure class="claimant">
      <Cameo face={encounter.queen} label="Your face" headwear={headwear_for(encounter.purpose)}/>
      <figcaption>"You"</figcaption>
    </figure>
    if @is_dispute {
      <figure class="claimant">
        <Impostor face={encounter.impostor}/>
        <figcaption>"Nan Simnel"</figcaption>
      </figure>
    }
    <ol class="purse" aria-label="The purse">
      for position, coin in @coins key position {
        <li
          class.held-up={@yours == position or @hers == position}
          class.passes={not @is_dispute and passes_for(coin, encounter.queen)}
        >
          <Penny coin={coin}/>
          <strong class="yours" class.best={@yours == position}>
            "{likeness(coin.portrait, encounter.queen)}% you"
          </strong>
          if @is_dispute {
            <strong class="hers" class.best={@hers == position}>
              "{likeness(coin.portrait, encounter.impostor)}% Nan"
            </strong>
          }
        </li>
      }
    </ol>
    <figure class="judge">
      <Subject town={encounter.purse.town} habit={encounter.habit}/>
      <figcaption>"The {person(encounter.purse.town, encounter.habit).trade}"</figcaption>
    </figure>
  </div>
}
