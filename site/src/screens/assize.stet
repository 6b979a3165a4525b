// The Great Assize, heard one witness at a time.
import ../art/penny { Cameo, Impostor }
import ../rules/encounter { Encounter, Outcome }
import ../rules/realm { Town }
import ../rules/reign { Reign }
import ./meeting { Comparison, headline }
import ./parts { Desertions, MoveButton, Title }

pub view Assize(reign: Reign) {
  live tally = reign.tally()

  <main class="assize">
    <header class="scene">
      <Title>"The Great Assize of {reign.year()}"</Title>
      <p class="setting tally">
        <b>"{@tally.queen}"</b>
        " for you, and "
        <b class="hers">"{@tally.impostor}"</b>
        " for Nan Simnel"
      </p>
    </header>
    <Bench witnesses={reign.witnesses}/>
    <div class="testimony">
      if reign.witnesses.last() is some(witness) {
        <Testimony
          witness={witness}
          is_yours={reign.friends.has(witness.purse.town)}
          key={reign.witnesses.size}
        />
      } else {
        <Opening reign={reign}/>
      }
    </div>
    if Town.all.get(reign.witnesses.size) is some(town) {
      <MoveButton class="primary" move={:call_witness}>"Call {town.title}"</MoveButton>
    } else {
      <MoveButton class="primary" move={:hear_verdict} autofocus>"Hear the verdict"</MoveButton>
    }
  </main>
}

view Opening(reign: Reign) {
  <div class="comparison">
    <figure>
      <Cameo face={reign.queen()} label="Your face"/>
      <figcaption>"You"</figcaption>
    </figure>
    <div class="summons">
      <p class="speech">
        "“Two women say that they are queen. Let each town send a witness, and let each witness bring a purse.”"
      </p>
      <p class="hint">
        "A town that’s your friend sends whoever suits you best, and Nan picks the rest. "
        "Every witness backs the closer likeness. She needs more of them than you have."
      </p>
      <Desertions towns={reign.deserters}/>
    </div>
    <figure>
      <Impostor face={reign.impostor()}/>
      <figcaption>"Nan Simnel"</figcaption>
    </figure>
  </div>
}

view Testimony(witness: Encounter, is_yours: Bool) {
  <Comparison encounter={witness}/>
  <section class="outcome {witness.outcome().name}">
    <h3>{headline(:dispute, witness.outcome())}</h3>
    <p class="reward">
      if is_yours {
        "{witness.purse.town.title} is your friend, so you chose its witness."
      } else {
        "{witness.purse.town.title} is not your friend, so Nan chose its witness."
      }
    </p>
  </section>
}

view Bench(witnesses: List<Encounter>) {
  <ol class="bench" aria-label="The towns" aria-live="polite">
    for place, town in Town.all key place {
      outcome = witnesses.get(place)?.outcome()
      <li class="seat-{outcome?.name else "empty"}">
        <small>{town.title}</small>
        <strong>{seat_label(outcome)}</strong>
      </li>
    }
  </ol>
}

fn seat_label(outcome: Outcome?) -> Str {
  match outcome {
    some(:won) => "You"
    some(:lost) => "Nan"
    some(:drawn) => "Neither"
    none => "·"
  }
}
