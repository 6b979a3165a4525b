# The Face on the Penny

A game in a web page, drawn in HTML and SVG. You are Queen Aldith, whose subjects have only ever
seen her on money. Flattering portraits earn renown, but you keep aging, and people know you only
where the pennies still look like you.

    stet run --watch    # serves it at http://127.0.0.1:8080, and needs Node 22.15 or later
    stet test           # some of the page tests need Chromium
    stet test --scripts # also looks at the built site in high-contrast mode
    stet prove
    stet release        # writes the site to site/dist

It's written in Stet, whose pages are experimental. It has been tried only in Chromium.

## How to play

1. **At the mint,** every five years, adjust five features of your portrait. A chart shows the years
   in which that penny will pass for you. You can also make it older than you are, at a price. On a
   touch screen, a tap or a sideways drag moves a slider, and a swipe that scrolls never does. A drag
   that the browser interrupts is undone.
2. **On the map,** ride one road a year, or stay put. Each town wants an order given, for which you
   must be recognized, or has a truth to overhear, for which you mustn't be.
3. **In a town,** approach one of three people. You know each one's habits with money, and glimpse one
   of their three pennies. Success makes the town your friend, and failure loses it.
4. **A year in Crownbridge** fills your chest with the newest penny, to scatter where you like. A town
   that obeys your order fills an empty chest with its taxes.
5. **From 1511** a young impostor, Nan Simnel, claims towns. In 1531 each town sends a witness to the
   Great Assize, and they decide which of you is queen.
6. **Her forgers** flood towns with whichever of your pennies is most like her. Overhear a truth to
   find one, and be recognized in his town to arrest him.
7. **Your record** is the most renown of any reign that kept the crown. A record that was saved
   before that was the rule still stands.

### Taxes

- **A town pays when its errand is "Give an order", you're obeyed, and your chest is empty,** even if
  you scattered it there earlier that year. No other meeting pays, not even an arrest. A chest that
  isn't empty keeps what it holds, and then the meeting says nothing of taxes.
- **It pays 600 of the newest penny that could have reached it** at one road a year, whether or not its
  people hold any. The meeting shows that penny and how like you it is, and says so if a newer one hasn't
  come that far. You can scatter what you were paid from the next year on.
- **They come out of the reeve's strongbox,** so the town's own pennies and purses stay as they are.
  They earn no renown or friendship beyond the order's.

### Forgers

- **They arrive in secret.** When the penny of 1506, 1511, 1516 or 1521 is struck, one settles in each
  town that Nan will claim at the next issue, unless it has one. He stays until he's arrested, and a
  cleared town can get another, who has to be found afresh.
- **They forge.** At each year's end, before trade and the mint's work, each adds 150 pennies to his
  town. Of the issues that it then holds, he copies the one most like Nan that year, or the oldest on
  a tie. His pennies are just like yours.
- **Each truth that you overhear names one** whom you didn't know of: the nearest by roads, or on a tie
  the one whose town the Assize hears first. From then on he's marked, and his town shows which penny
  he's copying. Until then only the town's figures and pennies can give him away before the verdict.
  Nan isn't named before 1511.
- **In a known forger's town you may order his arrest,** as the year's one meeting, with the same three
  people and purses. The errand waits, and Nan's claim stays unanswered. If there's no errand, you may
  let the year pass instead. If there is one, two tabs choose between them, and the town opens on the
  errand, after a reload too.
- **If you're recognized,** you gain 20 renown and the town's friendship, and he's gone. At that year's
  end, all the town's pennies of the issue that he'd have copied are struck again as the issue there
  that's most like you, or the oldest on a tie. **If you aren't,** you lose the town's friendship but
  no renown, and may try in another year.
- **The ending** counts arrests among your travels, and shows where each forger was caught or is still
  at large.

## Saves

The reign is saved in the browser after every move, and so is a half-made portrait. Every tab plays
the same reign, and a move in one that has fallen behind only brings it up to date. Abdicating gives up
that reign, however far another tab has taken it. A browser that's killed can lose its last minute of
saves. A tab that's left open across an upgrade takes a reign of the newer edition for one that can't go
on, and "Take the crown" there replaces it, though the record survives. Reload that tab first, and the
newer reign plays on.

If storage is full or blocked, the reign goes on, and every screen says under the top bar that it isn't
saved. The notice can't be dismissed, and goes with the next move that there's room for, which saves all
the others too. But if another tab has saved since, the saved reign wins and the unsaved moves go. The
tab catches up as soon as it hears of that, or else its next move, even abdicating, does nothing else.

A save is a seed, the moves, the record, and the edition of the rules that it was played by. Today's
rules are edition 3, which brought the taxes. A save that names none is of edition 1.

- **A save that can't be read, or is of another edition, isn't played back,** and adds nothing to the
  record. The first screen says which it is, and whether the record carries over, which it does if the
  save is JSON and its record can be read. Once a new reign begins, the old text is kept under
  `penny.unread` if there's room.
- **A move that can be read, but that the rules forbid, is left out.** The reign goes on, under a
  notice that it may not be as it was played. Damage that leaves a lawful reign isn't noticed.

**The edition must go up** whenever the same seed and moves could give another reign, or a save's words
change their meaning. That's any change to which moves are allowed or what one does, to what a seed
deals, to the map or the amounts, to how faces are judged, or to renown or the verdict. It includes a
bug's fix, and a new version of Stet whose random numbers differ. Wording, pictures and the layout don't
count. Raise `current_edition` in rules/save.stet, and keep the names and meanings of `edition` and
`earlier_best`, so that every edition can read them.

## The rules that it keeps

### Proved

These hold for every seed and every move, in the code under site/src/rules and in tales/epitaph.stet.
An *issue* is all the pennies of one portrait, and the *seed* is the number that decides a reign's luck.

- **No move or replay panics,** whatever the save holds. Nor does working out her renown, her epitaph
  or the figures that she plans by.
- **People judge a face only against the pennies in their purse.** Someone recognizes a face exactly
  when one of those pennies is at least 80% like it. An order or an arrest is obeyed exactly when they
  do, and the truth is overheard exactly when they don't. In a town, the queen is judged as she looks
  that year, by the purse of the person that she chose, from that town and year.
- **A purse holds only pennies of issues that are in its town,** and always has three. No town ever
  runs out.
- **No penny is anywhere before it's issued,** or sooner than it could have come from the mint at one
  road a year. That covers towns, purses and the queen's chest.
- **Pennies travel along roads.** Only the mint, trade, the chest, forging and restriking change what
  a town holds. The mint touches the capital alone, where it strikes a share of the older pennies again
  as the newest, and adds new metal. In a year of trade a town gains and loses just what its own roads
  carry, and no penny is made or lost. The queen, who carries the chest, moves only along roads.
- **The chest** is filled with the newest issue by every year in Crownbridge, and otherwise only by
  taxes. It keeps its pennies until it's filled again or scattered. Scattering moves them all into the
  town where she is, and adds nothing anywhere else. Each penny in that town's purses either stays, or
  is swapped for a scattered one.
- **Taxes are paid exactly when a town's own errand is an order, she's obeyed, and her chest is empty.**
  They fill it with the newest issue that could have reached that town at one road a year, and can't be
  scattered that year. No meeting changes a chest that isn't empty, or any penny in any town or purse.
- **A forger is stopped only after she has overheard where he is, and then been recognized in his
  town.** She can order his arrest whenever she's in his town, knows of him and hasn't had the year's
  meeting. It removes him exactly when she's recognized, and leaves every errand as it was.
- **Forgers settle** when the pennies of 1506 to 1521 are struck, in just the towns that the impostor
  will claim five years later, and never two to a town. The queen learns of them only by overhearing a
  truth. Each truth names the nearest that she didn't know of, or on a tie the one whose town the Assize
  hears first.
- **Forging and restriking make only pennies of an issue that's already in the town, and restriking
  neither makes nor loses one.** Before each year's trade, a forger's town gains 150 of the issue there
  that's most like the impostor. In a town whose forger was caught that year, all of that issue becomes
  the one there that's most like the queen. A tie goes to the oldest, and no other count changes.
- **A penny bears exactly the portrait that she approved,** and is never redrawn.
- **A witness backs the closer likeness:** each claimant is matched to her best penny in the purse, and
  the better match wins. Being the true queen is no help, and nobody who holds her exact portrait backs
  the impostor.
- **The Assize** hears each town once, by one of its three people, on the faces of 1531. A friendly town
  sends whoever gives the queen the best vote, and any other town whoever gives her the worst. Each
  witness counts for the one that they back, and one who backs neither counts for nobody. She loses the
  crown exactly when the impostor has more witnesses.
- **The calendar.** She strikes one penny in 1501 and in every fifth year to 1526, and the Assize is in
  1531. A year has one journey and at most one meeting. Until the verdict there's always a move to
  make, and any road from her town is open to her. A move out of turn changes nothing.
- **Errands and friends.** Each issue gives every town one errand, which she can try once. The impostor
  claims some town at every issue from 1511, and none before. Success at an errand or an arrest makes a
  friend. Failure loses one, and so does an impostor who is still unanswered at the next issue or the
  Assize. Nothing else changes a friendship.
- **Faces.** Likeness is 100% less one for each notch of difference. Each feature ages steadily, from
  where it was in 1501 to where it will be in 1531, whatever the player does, and none grows younger.
  The queen starts young and ends old, and the impostor stays young.
- **The figures that she plans by.** The mint's forecast is the portrait's true likeness in each year
  that's left. A town's share of pennies like her is 0 exactly when none of them passes for her, and
  100 only when all do. The penny that the map shows for a town is its commonest.
- **The save.** A move or a portrait is added to it exactly when it still holds the seed and moves that
  the player saw. A new reign is marked with today's edition. It replaces only a reign with the seed of
  the one that she chose to leave, or a save that she was told can't be played. Once a save is found to
  be of another edition, it isn't played back.
- **The record.** A new reign never lowers a record that could be read. The record rises when she begins
  her next reign, exactly when the last one kept the crown, on a tie too, with more renown than the
  record. It rises to that renown. Adding up renown is only tested.
- **Epitaphs.** A queen who never made any feature younger than it was is never "the Ever-Young". She's
  "the Forgotten", "the Untimely" or "the Ever-Young" exactly when she loses the crown. The portraits of
  "the Untimely" and "the Venerable" are older in all than she was, and those of "the Ever-Young" and "the
  Well-Preserved" aren't. Who is honest or great enough for another name is only tested.

### Where the proofs stop

- They stop at the page. That a button makes the right move, that a screen draws what the rules say,
  and that a tab reports truly what the player saw are only tested.
- They stop at the browser's storage. That a save is written there, that its edition and record are read
  back rightly, and that it plays back as the same reign are only tested. A save that's cut short loses
  its record.
- They take the map and the amounts from the code: which roads there are, their traffic, the share
  that's melted, the new metal and the size of the chest. The tests have their own copy of each.
- They say which pennies a purse may hold, and not how likely each is. A scattering that reached no
  purse would satisfy them.
- That drawing a screen doesn't panic is only tested. There the compiler guards the sums and indexes
  that it can't prove safe, and checks those as the game runs.

### Only tested

- That pennies do spread, how fast, and that old ones linger in the hills.
- That a purse is drawn by its town's mix, that spenders hold newer pennies than hoarders do, and who
  picks up scattered ones.
- How many towns have each kind of errand, the fashions and renown.
- What a meeting says of taxes, and that it says nothing of them when none are paid.
- That no screen gives away a forger whom she hasn't heard of, or names Nan before 1511, and the
  ending's list of forgers.
- A town's share of pennies like her, when it's between 0 and 100, and the years in which the mint says
  that a penny will pass.
- That a seed deals the same reign as before, and that moves are saved in the same words. Saved reigns
  depend on both, and nothing else notices that the edition should go up.
- Noticing a forbidden move in a save.
- That honesty usually keeps the crown and steady vanity loses it, for simple computer players. Over
  1,000 seeds, an honest one who sees only what the page shows kept it 87% of the time if she hunted
  forgers, and 69% if she ignored them. One who sees into every purse kept it 91% and 75%.
- Whole reigns of random choices, beside a plain model that has its own money, chest, taxes,
  forgers, friends, renown and votes (rules/model.tests).
- Everything that the page shows. readback.tests plays two reigns through the page's controls, beside
  the rules, and compares the faces, pennies and figures on each screen. Other page tests try reloads,
  two tabs, damaged saves, full storage, double clicks and a phone's screen. How the drawings look was
  checked by eye.
- That the reign on the screen is the saved one, or the next move brings it up to date, or the screen says
  that it isn't saved. unsaved.tests plays two tabs beside a model, while storage fills and saves are missed.
- That scrolling never changes a portrait, with an emulated finger. That a touch which stops a coasting page
  changes nothing was tried only by hand, also emulated.
- That the rules' closing button is in sight, in windows from 280 by 200 to 1920 by 1080.
- That the sliders and the forecast show with forced colors, light and dark, where the years that pass are
  solid and the rest hollow. test/forced_colors.mjs emulates those, and looks at the pixels.

### Where the brief was silent

- The pennies that someone "has handled" are the three in this year's purse. Nobody remembers a
  penny that they've spent, or an earlier visit from the queen.
- A witness goes by each claimant's best penny, even if neither reaches 80%. On an exact tie they back
  neither, and if the Assize is tied the queen keeps the crown.
- Early vanity followed by a true last penny is a fair gamble, and costs nothing extra.
- A friendly town sends the witness who suits the queen best, and any other town sends the one who
  suits her worst. Friendship never changes how a witness judges.
- The realm starts with the late queen's pennies, so an aging Aldith may be known by her mother's face.
- A queen who keeps the crown, and is neither "the Great" nor "the Plain", is "the Venerable" if her
  six portraits have more notches of age in all than the faces that sat for them. Otherwise she's "the
  Well-Preserved". One who loses it, and isn't "the Forgotten", is "the Untimely" or "the Ever-Young" by
  the same sum. So one whose younger features exactly cancel her older ones is "the Ever-Young".
- The mint melts down old pennies only in the capital, and adds new metal there each year.

## The code

| In site/src | What it has |
|-|-|
| rules/ | The game, with no vars or views, and most of the claims. Start at reign.stet |
| game.stet | The browser's copy of the save, from which the reign is played again |
| screens/ | A view for each stage of a reign, with its page tests |
| art/ | The faces, the pennies and the map |
| tales/ | What people say, and her epitaph |

The styles are in site/styles. The page uses Stet's look, icons, dialogs and tabs. It leaves out
extra/zoomable, since all nine towns fit on a phone and the choices are repeated as a list;
extra/data_table, since its rows of pennies are pictures with nothing to sort; and tooltips and
toasts, since every figure and result stays on the screen. The storage slot's own notice of a failed save
is turned off, since it covers controls and doesn't come back. The forger's anvil is drawn by hand, since
the icons' one looks like a prize cup, and their hammer like the gavel of an arrest.
