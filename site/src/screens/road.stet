// The map, where the queen chooses the town in which to spend the year.
import icons { Icon }
import ../art/landscape { Landscape }
import ../art/penny { Cameo }
import ../game
import ../rules/calendar { coronation, years_per_issue }
import ../rules/judgment { recognition }
import ../rules/outlook { share_like_queen }
import ../rules/realm { Town, capital }
import ../rules/reign { Reign }
import ./chest { Chest }
import ./forger { ForgerMark }
import ./money { Issues, Till }
import ./parts { MoveButton, PurposeIcon, Title, need, next_event, purposes }

pub view Road(reign: Reign) {
  var pointed_at: Town? = none
  live destinations = Town.all.filter(town => reign.allows(:travel(town)))

  <main class="road-screen">
    <Realm reign={reign} pointed_at={@pointed_at}/>
    <section class="choices">
      <header>
        <Title>"Where will you spend {reign.year()}?"</Title>
        <p class="hint deadline">{deadline(reign.year())}</p>
      </header>
      for town in @destinations {
        <MoveButton
          class="plain destination"
          move={:travel(town)}
          aria-label={
            if town == reign.town { "Stay in {town.title}" } else { "Ride to {town.title}" }
          }
          aria-describedby="about-{town.name}"
          on.pointerenter={@pointed_at = town}
          on.pointerleave={@pointed_at = none}
        >
          <Destination reign={reign} town={town}/>
        </MoveButton>
      }
    </section>
    <Likenesses reign={reign}/>
  </main>
}

view Realm(reign: Reign, pointed_at: Town?) {
  <figure class="realm">
    <div class="map" role="group" aria-label="The realm">
      <Landscape newest={reign.money.issues[reign.money.issues.size - 1]}/>
      for town in Town.all {
        <Marker reign={reign} town={town} is_pointed_at={pointed_at == town}/>
      }
    </div>
    <figcaption>
      "Each town shows its commonest penny, ringed by its mix of issues, and how many of its pennies "
      "look like you. Hearts are friends, who will help you at the Great Assize."
      if not reign.known_forgers.is_empty() { " An anvil is a forger that you’ve heard of." }
      if reign.is_impostor_abroad() {
        <span class="hers">
          " Leave the impostor unanswered until {next_event(reign.year())}, and you lose that town."
        </span>
      }
    </figcaption>
  </figure>
}

view Likenesses(reign: Reign) {
  <section class="panel likenesses">
    <div class="you">
      <Cameo face={reign.queen()} label="Your face today"/>
      <p class="hint">
        "People know you if a penny in their purse is at least {recognition}% like you."
        if reign.is_impostor_abroad() {
          <span class="hers">" The bottom row is for Nan Simnel, the impostor."</span>
        }
      </p>
    </div>
    <Issues reign={reign}/>
    <Chest reign={reign}/>
  </section>
}

fn deadline(year: Int) -> Text {
  left = years_per_issue - (year - coronation) % years_per_issue
  "{left.with_noun("year", "years")} until {next_event(year)}."
}

view Destination(reign: Reign, town: Town) {
  live purpose = purposes(reign, town).first()

  <PurposeIcon purpose={@purpose}/>
  <strong>
    if town == reign.town { "Stay in {town.title}" } else { {town.title} }
  </strong>
  <span class="about" id="about-{town.name}">
    if reign.known_forgers.has(town) { <ForgerMark/> }
    <span class="need">{need(@purpose)}</span>
    <span class="share"><b>"{share_like_queen(reign, town)} in 100"</b> " like you"</span>
  </span>
}

view Marker(reign: Reign, town: Town, is_pointed_at: Bool) {
  live place = landscape.position(town)
  live share = share_like_queen(reign, town)
  live errand = reign.errands.get(town)
  live standing = if reign.friends.has(town) { ", a friend" } else { "" }
  live has_forger = reign.known_forgers.has(town)
  live warning = if @has_forger { ", with a forger" } else { "" }

  <button
    class="plain marker"
    id={town.name}
    class.pointed-at={is_pointed_at}
    class.just-struck={town == capital and reign.money.newest().year == reign.year()}
    style.left="{100.0 * @place.0 / landscape.width}%"
    style.top="{100.0 * @place.1 / landscape.height}%"
    aria-label="{town.title}{@standing}{@warning}. {need(purposes(reign, town).first())}. {@share} in 100 of its pennies look like you."
    disabled={not reign.allows(:travel(town))}
    on.click={game.play(:travel(town))}
  >
    <Till money={reign.money} town={town}/>
    if @errand is not none { <PurposeIcon purpose={@errand}/> }
    if town == reign.town {
      <span class="here"><Cameo face={reign.queen()} label="You are here"/></span>
    }
    if @has_forger { <ForgerMark/> }
    <span class="plaque">
      <strong>
        {town.title}
        if reign.friends.has(town) { <Icon name={icons.heart} class="friend"/> }
      </strong>
      <small class.familiar={@share >= 50}>"{@share} in 100 like you"</small>
    </span>
  </button>
}
