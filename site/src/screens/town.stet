// A town, where the queen picks someone to approach, having seen just one penny from each purse.
import widgets/tabs
import ../art/penny { Cameo, Impostor, Penny }
import ../art/portrait { Headwear }
import ../art/subject { Subject }
import ../rules/encounter { Encounter, Purpose }
import ../rules/face { likeness }
import ../rules/judgment { passes_for }
import ../rules/outlook { share_like_queen }
import ../rules/purse { Habit }
import ../rules/reign { Reign }
import ../tales/folk { person }
import ../tales/tale { tale_for }
import ./chest { Chest }
import ./forger { Forgery }
import ./money { Issues, Till }
import ./parts { MoveButton, PurposeIcon, Title, need, next_event, purposes }

pub view Arrival(reign: Reign) {
  var chosen: Purpose? = none
  live is_claimed = reign.errands.get(reign.town) == :dispute
  live choices = purposes(reign, reign.town)
  live purpose = @choices.first_where(it => it == @chosen) else @choices.first()

  <main class="town">
    <Scene reign={reign} purpose={@purpose}/>
    <aside class="panel stake">
      <div class="faces">
        <Cameo face={reign.queen()} label="Your face today" headwear={headwear_for(@purpose)}/>
        if @is_claimed { <Impostor face={reign.impostor()}/> }
      </div>
      <div class="local-money">
        <Till money={reign.money} town={reign.town}/>
        <p><b>"{share_like_queen(reign, reign.town)} in 100"</b> " pennies here look like you."</p>
      </div>
      if @is_claimed { <Rivalry reign={reign}/> }
      <Forgery reign={reign}/>
      <Chest reign={reign}/>
    </aside>
    if @purpose is some(purpose) {
      <Alternatives choices={@choices} purpose={purpose} on.choose={@chosen = value}>
        <Folk reign={reign} purpose={purpose}/>
      </Alternatives>
    } else {
      <section class="quiet">
        <MoveButton class="primary" move={:ride_on}>"Let the year pass"</MoveButton>
      </section>
    }
  </main>
}

// Puts whatever else she could do with the year around the people that she may approach. An errand
// has to be tried, unless there's an arrest to make instead, but an arrest can always wait.
view Alternatives(choices: List<Purpose>, purpose: Purpose, children: view(), on.choose: Purpose) {
  if choices.size > 1 {
    <div class="business">
      <tabs.Tabs
        id="purpose"
        aria-label="This year’s meeting"
        items={choices}
        selected={purpose}
        on.select={on.choose(value)}
      >
        view label(choice) { <PurposeIcon purpose={choice}/> {need(choice)} }
      </tabs.Tabs>
      <tabs.Panel id="purpose">children()</tabs.Panel>
    </div>
  } else if purpose == :arrest {
    <div class="business">
      children()
      <MoveButton class="pass" move={:ride_on}>"Let the year pass"</MoveButton>
    </div>
  } else {
    children()
  }
}

view Folk(reign: Reign, purpose: Purpose) {
  <section class="folk" class.arresting={purpose == :arrest} aria-label="Whom will you approach?">
    <p class="goal">
      {goal(purpose)}
      if purpose == :arrest and reign.errands.get(reign.town) is some(errand) {
        <small class="waiting">
          if errand == :dispute {
            "This takes your year, and leaves Nan Simnel’s claim unanswered."
          } else {
            "This takes your year, and leaves the town’s errand untried."
          }
        </small>
      }
    </p>
    for habit in Habit.all {
      <Candidate meeting={reign.meeting(reign.town, purpose, habit)}/>
    }
  </section>
}

// How like each claimant every issue is, with a label beside each row.
view Rivalry(reign: Reign) {
  <div class="rivalry">
    <p class="labels"><span>"You"</span><span class="hers">"Nan"</span></p>
    <Issues reign={reign} marks_passing={false}/>
  </div>
}

pub view Scene(reign: Reign, purpose: Purpose?) {
  <header class="scene">
    <PurposeIcon purpose={purpose}/>
    <Title>"{reign.town.title}, {reign.year()}"</Title>
    <p class="setting">
      if purpose is some(kind) {
        {tale_for(reign, reign.town, kind).setting}
      } else {
        "Nobody here needs a queen until {next_event(reign.year())}. You admire the drains."
      }
    </p>
  </header>
}

pub fn headwear_for(purpose: Purpose?) -> Headwear {
  if purpose == :overhear { :hood } else { :crown }
}

table goal(purpose: Purpose) -> Str {
  :overhear => "Nobody tells a queen the truth. Pick someone whose pennies don’t look like you."
  :command  => "Only a queen will be obeyed. Pick someone with a penny that looks like you."
  :dispute  => "You both claim the crown. Each is matched to her best penny in the purse, and the closer match wins."
  :arrest   => "Only a queen can have him arrested. Pick someone with a penny that looks like you."
}

view Candidate(meeting: Encounter) {
  live trade = person(meeting.purse.town, meeting.habit).trade
  live is_arrest = meeting.purpose == :arrest

  <MoveButton
    class="plain candidate"
    move={if @is_arrest { :arrest(meeting.habit) } else { :approach(meeting.habit) }}
    aria-label={
      if @is_arrest { "Order the {@trade} to arrest him" } else { "Approach the {@trade}" }
    }
    aria-describedby="purse-{meeting.habit.name}"
  >
    <Subject town={meeting.purse.town} habit={meeting.habit}/>
    <strong class="trade">
      if @is_arrest { "Order the {@trade}" } else { "The {@trade}" }
    </strong>
    <span class="clues" id="purse-{meeting.habit.name}">
      <span class="hint">{meeting.habit.label}</span>
      if meeting.purse.coins.first() is some(coin) {
        <span
          class="glimpse"
          class.passes={meeting.purpose != :dispute and passes_for(coin, meeting.queen)}
        >
          <Penny coin={coin}/>
          for _ in 1..meeting.purse.coins.size {
            <span class="unseen" aria-hidden="true">"?"</span>
          }
        </span>
        <span class="seen">
          "You glimpse one that’s " <b>"{likeness(coin.portrait, meeting.queen)}%"</b> " like you"
          if meeting.purpose == :dispute {
            <span class="hers">", and {likeness(coin.portrait, meeting.impostor)}% like her"</span>
          }
        </span>
      }
    </span>
  </MoveButton>
}
