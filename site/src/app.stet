// The page: a bar along the top, and the screen for the stage that the reign has reached.
import widgets/dialog
import ./art/penny { SharedShapes }
import ./game
import ./rules/calendar { queens_age }
import ./rules/realm { town_count }
import ./rules/reign { Reign }
import ./saving
import ./screens/assize { Assize }
import ./screens/ending { Ending }
import ./screens/help { Help }
import ./screens/meeting { Meeting }
import ./screens/mint { Mint }
import ./screens/parts { figure }
import ./screens/road { Road }
import ./screens/town { Arrival }
import ./screens/welcome { Welcome }

view Page() {
  <div class="page dark">
    <SharedShapes/>
    if game.current is some(reign) {
      <TopBar reign={reign}/>
      if saving.is_unsaved {
        <p class="unsaved" role="alert">
          <b>"This reign isn’t saved."</b>
          " Your browser’s storage is full or blocked. Once there’s room, your next move will save it."
        </p>
      }
      if game.has_forbidden_move {
        <p class="hers" role="alert">
          "Your save has a move that the rules forbid. It was left out, so this reign may not be as "
          "you played it."
        </p>
      }
      <Screen reign={reign} key={game.turn}/>
    } else {
      <Welcome/>
    }
    <dialog.ConfirmDialog/>
  </div>
}

action abdicate() {
  skip if running

  asked_about = game.seed
  detail = "This reign will be forgotten, and a new one will begin."
  if await dialog.confirm(
    "Abdicate?",
    detail: detail,
    accept: "Give up the crown",
    decline: "Reign on",
    is_destructive: true,
  ) {
    game.begin(asked_about)
  }
}

view TopBar(reign: Reign) {
  var shows_help = false

  <header class="top-bar" id="top">
    <h1>"The Face on the Penny"</h1>
    <dl>
      <div><dt>"Year"</dt><dd>"{reign.year()}"</dd></div>
      <div><dt>"Age"</dt><dd>"{queens_age(reign.year())}"</dd></div>
      <div><dt>"Friends"</dt><dd>"{reign.friends.size} of {town_count}"</dd></div>
      <div><dt>"Renown"</dt><dd>{figure(reign.renown().total())}</dd></div>
    </dl>
    <div class="menu">
      <button class="ghost small" on.click={@shows_help = true}>"Rules"</button>
      if reign.stage != :ended {
        <button class="ghost small" on.click={abdicate()}>"Abdicate"</button>
      }
    </div>
  </header>
  if @shows_help { <Help on.close={@shows_help = false}/> }
}

view Screen(reign: Reign) {
  task start_at_the_top { Window.scroll_into_view("top") }

  match reign.stage {
    :minting => <Mint reign={reign}/>
    :on_the_road => <Road reign={reign}/>
    :in_town => <Arrival reign={reign}/>
    :met => if reign.encounters.last() is some(encounter) {
      <Meeting reign={reign} encounter={encounter}/>
    }
    :at_assize => <Assize reign={reign}/>
    :ended => <Ending reign={reign}/>
  }
}
