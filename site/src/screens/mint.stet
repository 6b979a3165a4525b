// The mint, where the queen decides how she should look.
import ../art/curves
import ../art/penny { Cameo, Disc, Impostor }
import ../game
import ../rules/calendar { issue_count, queens_age }
import ../rules/coinage { Coin }
import ../rules/court
import ../rules/face { Face, Feature, Percent, likeness }
import ../rules/judgment { recognition }
import ../rules/outlook { Forecast }
import ../rules/reign { Reign }
import ./parts { Desertions, MoveButton, Title, signed }
import ./slider { Slider }

table Manner | label: Str  | flattery: Percent {
  honest     | "As I am"   | 0
  kind       | "Kindly"    | 25
  gallant    | "Gallantly" | 55
  divine     | "A goddess" | 100
}

const engravers_greetings: [Str; issue_count] = [
  "The realm has only your mother’s face to go by, Majesty. Shall we give it yours?",
  "Five years, and not a day older. Well. Perhaps a day. I needn’t engrave it.",
  "There’s a goose girl going about who is the very image of your early pennies. Most awkward.",
  "I have brought my smallest chisel, in case Your Majesty should want the details.",
  "The court feels that a penny should give people something to look forward to.",
  "This is the last die I shall cut. At the Assize, they will swear by what’s in their purses.",
]

pub view Mint(reign: Reign) {
  live truth = reign.queen()
  live portrait = game.portrait else @truth
  live number = reign.money.issues.size
  live fashion = reign.fortune.fashion(@number)

  <main class="mint">
    <header>
      <Title>"The mint asks how you should look"</Title>
      <p class="speech">"“{engravers_greetings[@number - 1]}”"</p>
      <Desertions towns={reign.deserters}/>
    </header>
    <figure class="mirror">
      <Cameo face={@truth} label="Your face in the mirror"/>
      <figcaption>"In the mirror, at {queens_age(reign.year())}"</figcaption>
    </figure>
    <Die coin={Coin { number: @number, year: reign.year(), portrait: @portrait }} truth={@truth}/>
    <section class="panel tools" aria-label="The engraver’s tools">
      <div class="segmented" role="group" aria-label="Manner">
        for manner in Manner.all {
          suggestion = court.flattered(@truth, manner.flattery)
          <button aria-pressed={@portrait == suggestion} on.click={game.engrave(suggestion)}>
            {manner.label}
          </button>
        }
      </div>
      for feature in Feature.all {
        <Slider
          feature={feature}
          wear={@portrait.wear(feature)}
          truth={@truth.wear(feature)}
          is_in_fashion={feature == @fashion}
          on.slide={game.engrave(@portrait.retouched(feature, value))}
        />
      }
      <p class="hint">"Each notch younger earns 1 renown, or 2 for the feature in fashion."</p>
    </section>
    <dl class="figures">
      <div><dt>"Likeness today"</dt><dd class="likeness">"{likeness(@portrait, @truth)}%"</dd></div>
      <div>
        <dt>"Renown at court"</dt>
        <dd class="delight">{signed(court.delight(@truth, @portrait, @fashion))}</dd>
      </div>
    </dl>
    if reign.is_impostor_abroad() {
      <Warning impostor={reign.impostor()} portrait={@portrait}/>
    }
    <Prospects forecasts={outlook.forecast(reign, @portrait)}/>
    <MoveButton class="primary strike" move={:strike(@portrait)}>"Strike this penny"</MoveButton>
  </main>
}

view Die(coin: Coin, truth: Face) {
  <figure class="die">
    <svg class="penny" viewBox="-162 -162 324 324" role="img" aria-label="The new penny">
      <Disc coin={coin}/>
      if coin.portrait != truth {
        <path class="tracing" transform={penny.placement} d={curves.profile(truth)}/>
      }
    </svg>
    <figcaption>
      if coin.portrait == truth {
        "Exactly as you are"
      } else {
        "The dotted line is your own profile"
      }
    </figcaption>
  </figure>
}

view Warning(impostor: Face, portrait: Face) {
  <aside class="rival">
    <Impostor face={impostor}/>
    <p>
      "Nan Simnel says that she’s the queen. This penny is "
      <b class="hers">"{likeness(portrait, impostor)}%"</b>
      " like her."
    </p>
  </aside>
}

// A bar for each year that's left, as high as the penny's likeness will be.
view Prospects(forecasts: List<Forecast>) {
  live spans = outlook.passing_spans(forecasts).map(((from, until)) => {
    if from == until { "in {from}" } else { "from {from} to {until}" }
  })

  <figure class="prospects">
    <figcaption>
      if @spans.is_empty() {
        "Nobody will ever know you by this penny."
      } else {
        "People will know you by it {@spans.join(" and ")}."
      }
    </figcaption>
    <div class="bars" aria-hidden="true">
      for forecast in forecasts {
        <span class="bar" class.passes={forecast.passes()} style.height="{forecast.likeness}%">
          if forecast.year % 5 == 1 { <small>"{forecast.year}"</small> }
        </span>
      }
      <span class="threshold" style.bottom="{recognition}%"><small>"{recognition}%"</small></span>
    </div>
  </figure>
}
