// The rules, in a dialog.
import widgets/dialog { Dialog }
import ../rules/assize { crown_renown }
import ../rules/calendar { assize_year }
import ../rules/encounter { renown_for }
import ../rules/forgery { forged_each_year }
import ../rules/judgment { recognition }
import ../rules/reign { chest_size }
import ./parts { PurposeIcon }

pub view Help(on.close) {
  <Dialog class="help" aria-label="How to reign" on.close={on.close()}>
    <h2 tabindex="-1" autofocus>"How to reign"</h2>
    <p>
      "Every five years you approve a portrait. Flattery earns renown, but people know you only if "
      "a penny in their purse is at least {recognition}% like you, and you keep on aging."
    </p>
    <p>
      "New pennies start in Crownbridge and creep along the roads, slowest into the hills. Each year "
      "you ride one road, and pick one person to approach."
    </p>
    <ul>
      <li>
        <PurposeIcon purpose={:overhear}/>
        <span>
          <b>"Overhear the truth"</b>
          " by going unrecognized, for {renown_for(:overhear, :won)} renown."
        </span>
      </li>
      <li>
        <PurposeIcon purpose={:command}/>
        <span>
          <b>"Give an order"</b> " by being recognized, for {renown_for(:command, :won)} renown."
        </span>
      </li>
      <li>
        <PurposeIcon purpose={:dispute}/>
        <span>
          <b>"Face the impostor"</b>
          " before a witness, who backs the closer likeness. You win {renown_for(:dispute, :won)} "
          "renown, or lose {-renown_for(:dispute, :lost)}."
        </span>
      </li>
      <li>
        <PurposeIcon purpose={:arrest}/>
        <span>
          <b>"Arrest a forger"</b>
          " by being recognized in his town, for {renown_for(:arrest, :won)} renown. The town’s own "
          "errand has to wait for another year."
        </span>
      </li>
    </ul>
    <p>
      "Success makes a town your friend. Failure loses it, and so does leaving the impostor there "
      "unanswered."
    </p>
    <p>
      "A year in Crownbridge fills your chest with {chest_size} of the newest penny, to scatter where "
      "you like. If it’s empty when you give an order and are obeyed, the town fills it with taxes, in "
      "the newest penny that could have come that far. An arrest brings no taxes."
    </p>
    <p>
      "Forgers settle in secret, in the towns that the impostor will claim next. Every year each one "
      "makes {forged_each_year} copies of whichever penny in his town is most like her, and they pass "
      "as yours. Each truth that you overhear names the nearest one that you didn’t know of. Arrest "
      "him, and all the town’s pennies of that issue are struck again as the one there that’s most like you."
    </p>
    <p>
      "In {assize_year}, the Great Assize hears a witness from every town. Friends send the one who "
      "suits you best. If the impostor has more witnesses she takes the crown, and otherwise you "
      "keep it and gain {crown_renown} renown."
    </p>
    <div class="way-out">
      <button type="button" class="primary" on.click={on.close()}>"Very well"</button>
    </div>
  </Dialog>
}
