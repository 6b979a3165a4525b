// Small pieces that several screens share.
import icons { Icon }
import ../game
import ../rules/calendar { assize_year, years_per_issue }
import ../rules/encounter { Purpose }
import ../rules/realm { Town }
import ../rules/reign { Move, Reign }

// A number as it's printed, with a true minus sign in place of a hyphen.
pub fn figure(number: Int) -> Text { "{number}".replace("-", "−") }

expect [figure(-287), figure(0), figure(50)] == ["−287", "0", "50"]
expect figure(Int.min_value()) == "−9223372036854775808"

pub fn signed(number: Int) -> Text {
  if number < 0 { figure(number) } else { "+{number}" }
}

// What will end this year's errands.
pub fn next_event(year: Int) -> Str {
  if year + years_per_issue >= assize_year { "the Great Assize" } else { "the next penny" }
}

// A screen's title takes the focus, so that the keyboard and a screen reader follow the game.
pub view Title(children: view()) {
  <h2 class="screen-title" tabindex="-1" autofocus>children()</h2>
}

pub view MoveButton(move: Move, children: view(), ...button) {
  <button on.click={game.play(move)} ...>children()</button>
}

// What she could spend a year's meeting on in a town, with its own errand first.
pub fn purposes(reign: Reign, town: Town) -> List<Purpose> {
  var found = List<Purpose>()
  if reign.errands.get(town) is some(errand) { found.push(errand) }
  if reign.known_forgers.has(town) { found.push(:arrest) }
  found
}

pub fn need(purpose: Purpose?) -> Str {
  match purpose {
    some(:overhear) => "Overhear the truth"
    some(:command) => "Give an order"
    some(:dispute) => "Face the impostor"
    some(:arrest) => "Arrest the forger"
    none => "Nothing more to do"
  }
}

pub view PurposeIcon(purpose: Purpose?) {
  match purpose {
    some(:overhear) => <span class="purpose overhear"><Icon name={icons.ear}/></span>
    some(:command) => <span class="purpose command"><Icon name={icons.crown}/></span>
    some(:dispute) => <span class="purpose dispute"><Icon name={icons.swords}/></span>
    some(:arrest) => <span class="purpose arrest"><Icon name={icons.gavel}/></span>
    none => <span class="purpose"><Icon name={icons.check}/></span>
  }
}

pub view Desertions(towns: List<Town>) {
  if not towns.is_empty() {
    <p class="hers desertions">
      "You left Nan Simnel unanswered, and lost the friendship of "
      "{towns.map(town => town.title).join(" and ")}."
    </p>
  }
}
