// Ways of showing the money: a town's mix of issues, and how like the queen each issue is.
import ../art/penny { Disc, Penny }
import ../rules/coinage { Coinage }
import ../rules/face { likeness }
import ../rules/judgment { passes_for }
import ../rules/outlook
import ../rules/realm { Town }
import ../rules/reign { Reign }

// A town's commonest penny, in a ring that's divided among the issues by their shares.
pub view Till(money: Coinage, town: Town) {
  live whole = F64(money.pennies_in(town))

  <svg class="till" viewBox="-232 -232 464 464" aria-hidden="true">
    <circle class="backing" r="232"/>
    for number, issue in money.issues key number {
      if issue.spread.at(town) == 0 { continue }
      before = F64(money.issues[..number].sum(older => older.spread.at(town)))
      <circle
        class="arc issue-{number}"
        r="194"
        pathLength="100"
        stroke-dasharray="{(100.0 * F64(issue.spread.at(town)) / @whole).to_fixed(1)} 100"
        transform="rotate({(360.0 * before / @whole - 90.0).to_fixed(1)})"
      />
    }
    <Disc coin={outlook.commonest_coin(money, town)} has_legend={false}/>
  </svg>
}

// Every issue so far, with its likeness today.
pub view Issues(reign: Reign, marks_passing: Bool = true) {
  <ol class="issues" aria-label="How like you each penny is today">
    for issue in reign.money.issues key issue.coin.number {
      <li class.passes={marks_passing and passes_for(issue.coin, reign.queen())}>
        <Penny coin={issue.coin}/>
        <small>"{issue.coin.year}"</small>
        <strong>"{likeness(issue.coin.portrait, reign.queen())}%"</strong>
        if reign.is_impostor_abroad() {
          <span class="hers">"{likeness(issue.coin.portrait, reign.impostor())}%"</span>
        }
      </li>
    }
  </ol>
}
