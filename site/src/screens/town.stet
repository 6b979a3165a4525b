// A town, where the queen picks someone to approach, having seen just one penny from each purse.
import ../art/penny { Cameo, Impostor, Penny }
import ../art/portrait { Headwear }
import ../art/subject { Subject }
import ../rules/encounter { Encounter, Errand }
import ../rules/face { likeness }
import ../rules/judgment { passes_for }
import ../rules/outlook { share_like_queen }
import ../rules/purse { Habit }
import ../rules/reign { Reign }
import ../tales/folk { person }
import ../tales/tale { tale_for }
import ./chest { Chest }
import ./forger { Forgery }
import ./money { Issues, Till }
import ./parts { ErrandIcon, MoveButton, Title, next_event }

pub view Arrival(reign: Reign) {
  live errand = reign.errands.get(reign.town)

  <main class="town">
    <Scene reign={reign} errand={@errand}/>
    <aside class="panel stake">
      <div class="faces">
        <Cameo face={reign.queen()} label="Your face today" headwear={headwear_for(@errand)}/>
        if @errand == :dispute { <Impostor face={reign.impostor()}/> }
      </div>
      <div class="local-money">
        <Till money={reign.money} town={reign.town}/>
        <p><b>"{share_like_queen(reign, reign.town)} in 100"</b> " pennies here look like you."</p>
      </div>
      if @errand == :dispute { <Rivalry reign={reign}/> }
      <Forgery reign={reign}/>
      <Chest reign={reign}/>
    </aside>
    if @errand is some(errand) {
      <section class="folk" aria-label="Whom will you approach?">
        <p class="goal">{goal(errand)}</p>
        for habit in Habit.all {
          <Candidate meeting={reign.meeting(reign.town, errand, habit)}/>
        }
      </section>
    } else {
      <section class="quiet">
        <MoveButton class="primary" move={:ride_on}>"Let the year pass"</MoveButton>
      </section>
    }
  </main>
}

// How like each claimant every issue is, with a label beside each row.
view Rivalry(reign: Reign) {
  <div class="rivalry">
    <p class="labels"><span>"You"</span><span class="hers">"Nan"</span></p>
    <Issues reign={reign} marks_passing={false}/>
  </div>
}

pub view Scene(reign: Reign, errand: Errand?) {
  <header class="scene">
    <ErrandIcon errand={errand}/>
    <Title>"{reign.town.title}, {reign.year()}"</Title>
    <p class="setting">
      if errand is some(kind) {
        {tale_for(reign, reign.town, kind).setting}
      } else {
        "Nobody here needs a queen until {next_event(reign.year())}. You admire the drains."
      }
    </p>
  </header>
}

pub fn headwear_for(errand: Errand?) -> Headwear {
  if errand == :overhear { :hood } else { :crown }
}

table goal(errand: Errand) -> Str {
  :overhear => "Nobody tells a queen the truth. Pick someone whose pennies don’t look like you."
  :command  => "Only a queen will be obeyed. Pick someone with a penny that looks like you."
  :dispute  => "You both claim the crown. Each is matched to her best penny in the purse, and the closer match wins."
  :arrest   => "Only a queen can have him arrested. Pick someone with a penny that looks like you."
}

view Candidate(meeting: Encounter) {
  live trade = person(meeting.purse.town, meeting.habit).trade

  <MoveButton
    class="plain candidate"
    move={:approach(meeting.habit)}
    aria-label="Approach the {@trade}"
    aria-describedby="purse-{meeting.habit.name}"
  >
    <Subject town={meeting.purse.town} habit={meeting.habit}/>
    <strong class="trade">"The {@trade}"</strong>
    <span class="clues" id="purse-{meeting.habit.name}">
      <span class="hint">{meeting.habit.label}</span>
      if meeting.purse.coins.first() is some(coin) {
        <span
          class="glimpse"
          class.passes={meeting.errand != :dispute and passes_for(coin, meeting.queen)}
        >
          <Penny coin={coin}/>
          for _ in 1..meeting.purse.coins.size {
            <span class="unseen" aria-hidden="true">"?"</span>
          }
        </span>
        <span class="seen">
          "You glimpse one that’s " <b>"{likeness(coin.portrait, meeting.queen)}%"</b> " like you"
          if meeting.errand == :dispute {
            <span class="hers">", and {likeness(coin.portrait, meeting.impostor)}% like her"</span>
          }
        </span>
      }
    </span>
  </MoveButton>
}
