// The mint, where the queen decides how she should look.
import browser
import ../art/curves
import ../art/penny { Cameo, Disc, Impostor }
import ../game
import ../rules/calendar { issue_count, queens_age }
import ../rules/coinage { Coin }
import ../rules/court
import ../rules/face { Face, Feature, Percent, Wear, likeness, most_wear }
import ../rules/judgment { recognition }
import ../rules/outlook { Forecast }
import ../rules/reign { Reign }
import ./parts { Desertions, MoveButton, Title, signed }

table Manner | label: Str  | flattery: Percent {
  honest     | "As I am"   | 0
  kind       | "Kindly"    | 25
  gallant    | "Gallantly" | 55
  divine     | "A goddess" | 100
}

const engravers_greetings: [Str; issue_count] = [
  "The realm has only your mother’s face to go by, Majesty. Shall we give it yours?",
  "Five years, and not a day older. Well. Perhaps a day. I needn’t engrave it.",
  "There’s a goose girl going about who is the very image of your early pennies. Most awkward.",
  "I have brought my smallest chisel, in case Your Majesty should want the details.",
  "The court feels that a penny should give people something to look forward to.",
  "This is the last die I shall cut. At the Assize, they will swear by what’s in their purses.",
]

pub view Mint(reign: Reign) {
  live truth = reign.queen()
  live portrait = game.portrait else @truth
  live number = reign.money.issues.size
  live fashion = reign.fortune.fashion(@number)

  <main class="mint">
    <header>
      <Title>"The mint asks how you should look"</Title>
      <p class="speech">"“{engravers_greetings[@number - 1]}”"</p>
      <Desertions towns={reign.deserters}/>
    </header>
    <figure class="mirror">
      <Cameo face={@truth} label="Your face in the mirror"/>
      <figcaption>"In the mirror, at {queens_age(reign.year())}"</figcaption>
    </figure>
    <Die coin={Coin { number: @number, year: reign.year(), portrait: @portrait }} truth={@truth}/>
    <section class="panel tools" aria-label="The engraver’s tools">
      <div class="segmented" role="group" aria-label="Manner">
        for manner in Manner.all {
          suggestion = court.flattered(@truth, manner.flattery)
          <button aria-pressed={@portrait == suggestion} on.click={game.engrave(suggestion)}>
            {manner.label}
          </button>
        }
      </div>
      for feature in Feature.all {
        <Slider
          feature={feature}
          wear={@portrait.wear(feature)}
          truth={@truth.wear(feature)}
          is_in_fashion={feature == @fashion}
          on.slide={game.engrave(@portrait.retouched(feature, value))}
        />
      }
      <p class="hint">"Each notch younger earns 1 renown, or 2 for the feature in fashion."</p>
    </section>
    <dl class="figures">
      <div><dt>"Likeness today"</dt><dd class="likeness">"{likeness(@portrait, @truth)}%"</dd></div>
      <div>
        <dt>"Renown at court"</dt>
        <dd class="delight">{signed(court.delight(@truth, @portrait, @fashion))}</dd>
      </div>
    </dl>
    if reign.is_impostor_abroad() {
      <Warning impostor={reign.impostor()} portrait={@portrait}/>
    }
    <Prospects forecasts={outlook.forecast(reign, @portrait)}/>
    <MoveButton class="primary strike" move={:strike(@portrait)}>"Strike this penny"</MoveButton>
  </main>
}

view Die(coin: Coin, truth: Face) {
  <figure class="die">
    <svg class="penny" viewBox="-162 -162 324 324" role="img" aria-label="The new penny">
      <Disc coin={coin}/>
      if coin.portrait != truth {
        <path class="tracing" transform={penny.placement} d={curves.profile(truth)}/>
      }
    </svg>
    <figcaption>
      if coin.portrait == truth {
        "Exactly as you are"
      } else {
        "The dotted line is your own profile"
      }
    </figcaption>
  </figure>
}

view Warning(impostor: Face, portrait: Face) {
  <aside class="rival">
    <Impostor face={impostor}/>
    <p>
      "Nan Simnel says that she’s the queen. This penny is "
      <b class="hers">"{likeness(portrait, impostor)}%"</b>
      " like her."
    </p>
  </aside>
}

// A browser moves a slider as soon as a finger lands on it, before it knows whether that's a
// scroll. So the notch is held back until the finger lifts or goes sideways.
type Touch = undecided(x: F64, y: F64, notch: Wear?) | sliding(from: Wear) | scrolling

// A browser has chosen whether to scroll by the time that a finger has gone this many pixels.
const touch_slop = 15.0

view Slider(feature: Feature, wear: Wear, truth: Wear, is_in_fashion: Bool, on.slide: Wear) {
  var touch: Touch? = none
  live change = if wear < truth {
    "{truth - wear} younger"
  } else if wear > truth {
    "{wear - truth} older"
  } else {
    "true"
  }

  fn accept_touch() {
    some(:undecided(_, _, held)) = @touch else return
    @touch = :sliding(wear)
    if held is some(notch) { on.slide(notch) }
  }

  <div class="slider">
    <span class="name">
      {feature.label}
      if is_in_fashion { <small class="fashion">"in fashion"</small> }
    </span>
    <span class="change">{@change}</span>
    <span class="track" style.--truth={F64(truth) / F64(most_wear)}>
      <input
        type="range"
        min="0"
        max={most_wear}
        aria-label={feature.label}
        aria-valuetext={@change}
        value={wear}
        on.input={match @touch {
          none | some(:sliding(_)) => on.slide(value)
          some(:undecided(x, y, _)) => @touch = :undecided(x, y, value)
          some(:scrolling) => {}
        }}
        on.pointerdown={
          is_touch = event.touch or event.pen
          @touch = if is_touch { :undecided(event.client_x, event.client_y, none) } else { none }
        }
        on.pointermove={
          some(:undecided(x, y, _)) = @touch else return
          (across, down) = (event.client_x - x, event.client_y - y)
          if across.abs() > max(down.abs(), touch_slop) { accept_touch() }
        }
        on.pointerup={
          accept_touch()
          @touch = none
        }
        on.pointercancel={
          if @touch is some(:sliding(from)) { on.slide(from) }
          if @touch is not none { @touch = :scrolling }
        }
        // A touch can't be canceled if it lands while the page is already scrolling or coasting.
        on.touchstart={
          if browser.event_of(event.handle)?.cancelable == false { @touch = :scrolling }
        }
        on.touchend={@touch = none}
        on.touchcancel={@touch = none}
        on.keydown={@touch = none}
      />
    </span>
  </div>
}

// A bar for each year that's left, as high as the penny's likeness will be.
view Prospects(forecasts: List<Forecast>) {
  live spans = outlook.passing_spans(forecasts).map(((from, until)) => {
    if from == until { "in {from}" } else { "from {from} to {until}" }
  })

  <figure class="prospects">
    <figcaption>
      if @spans.is_empty() {
        "Nobody will ever know you by this penny."
      } else {
        "People will know you by it {@spans.join(" and ")}."
      }
    </figcaption>
    <div class="bars" aria-hidden="true">
      for forecast in forecasts {
        <span class="bar" class.passes={forecast.passes()} style.height="{forecast.likeness}%">
          if forecast.year % 5 == 1 { <small>"{forecast.year}"</small> }
        </span>
      }
      <span class="threshold" style.bottom="{recognition}%"><small>"{recognition}%"</small></span>
    </div>
  </figure>
}
