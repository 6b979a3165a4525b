// The page: a bar along the top, and the screen for the stage that the reign has reached.
import ./art/penny { SharedShapes }
import ./game
import ./rules/calendar { queens_age }
import ./rules/reign { Reign }
import ./screens/assize { Assize }
import ./screens/ending { Ending }
import ./screens/meeting { Meeting }
import ./screens/mint { Mint }
import ./screens/road { Road }
import ./screens/town { Arrival }

view Page() {
  <div class="page dark">
    <SharedShapes/>
    if game.current is some(reign) {
      <TopBar reign={reign}/>
      <Screen reign={reign} key={game.turn}/>
    } else {
      <button on.click={game.begin()}>"Take the crown"</button>
    }
  </div>
}

view TopBar(reign: Reign) {
  <header class="top-bar">
    <h1>"The Face on the Penny"</h1>
    <dl>
      <div><dt>"Year"</dt><dd>"{reign.year()}"</dd></div>
      <div><dt>"Age"</dt><dd>"{queens_age(reign.year())}"</dd></div>
      <div><dt>"Friends"</dt><dd>"{reign.friends.size} of 9"</dd></div>
      <div><dt>"Renown"</dt><dd>"{reign.renown().total()}"</dd></div>
    </dl>
  </header>
}

view Screen(reign: Reign) {
  match reign.stage {
    :minting => <Mint reign={reign}/>
    :on_the_road => <Road reign={reign}/>
    :in_town => <Arrival reign={reign}/>
    :met => if reign.encounters.last() is some(encounter) {
      <Meeting reign={reign} encounter={encounter}/>
    }
    :at_assize => <Assize reign={reign}/>
    :ended => <Ending reign={reign}/>
  }
}
