# The Face on the Penny

This is a game in a web page, drawn in HTML and SVG. You are Queen Aldith, whose subjects have only
ever seen her on money. Flattering portraits earn renown, but you keep aging, and people know you only
where the pennies still look like you. After thirty years, witnesses decide whether you or a young
impostor is the queen. A reign takes about ten minutes.

## Start the game

You need Stet, and Node 22.15 or later. Run this at the top of the project, and then open
http://127.0.0.1:8080.

    stet run --watch

Stet's pages are experimental, and the game has been tried only in Chromium.

## Play a first year

Each reign is dealt a *seed*, the number that decides its luck. This year goes as shown with any seed.

1. Press **Take the crown**. It's 1501, and the mint asks how you should look.
2. Leave the portrait at **As I am**, which is 100% like you and earns +0 renown. Press **Strike this
   penny**.
3. The map says "79 in 100 like you" at Crownbridge, where the mint is. Every other town says "0 in 100
   like you", since it has only your mother's pennies. Choose **Saltmouth**.
4. Choose **The fishwife**. None of her three pennies looks like you, so you're "Taken for nobody". If
   you came to overhear the truth, that wins you 10 renown and Saltmouth's friendship. If you came to
   give an order, she ignores it.
5. Press **Let the year pass**. It's 1502, and trade has brought your penny to Saltmouth, which now says
   "33 in 100 like you".

From here, look for orders where the pennies are like you, and for truths where they aren't. The
**Rules** button has a short version of what follows.

## The rules

### The years

You strike a penny in 1501 and in every fifth year to 1526. All the pennies of one portrait are an
*issue*. Each year you ride along any one road from your town, or stay where you are, and then have at
most one meeting. The Great Assize ends the reign in 1531.

### Faces and portraits

A face has five features, each with 0 to 20 notches of age. The likeness of two faces is 100%, less one
for each notch of difference. Each feature ages steadily from 1501 to 1531, whatever you do, and none
grows younger. You start young and end old, while the impostor, Nan Simnel, stays young.

At the mint you can make each feature younger or older than it is, and a chart shows the years in which
that penny will pass for you. A penny bears exactly the portrait that you approved, and is never
redrawn. On a touch screen, a tap or a sideways drag moves a slider, and a swipe that scrolls never
does. A finger's drag that the browser interrupts is undone.

### The money

The realm starts with your mother's pennies, so as you age you may be known by her face. At each issue
and each year's end, the mint strikes half of Crownbridge's older pennies again as the newest, and adds
400 from new metal. It touches no other town.

Each year, trade carries a share of every town's pennies along its roads, least along the hill tracks.
Trade neither makes nor loses a penny, and no town ever runs out. Nothing else changes a town's pennies
but your chest, forgers and their arrest. No penny is in a town, a purse or your chest before it's issued,
or sooner than it could have come from the mint at one road a year.

### Meetings

You approach one of a town's three people. Each has a purse of three pennies, of issues that are in that
town. You know their habits with money, and glimpse one penny of each purse. They judge you as you look
this year, by this year's purse alone, and remember no penny that they've spent and no earlier visit.

Someone *recognizes* you if a penny in their purse is at least 80% like you. A *witness* matches you and
Nan each to her best penny in the purse, and backs the closer match, even if neither reaches 80%. On an
exact tie they back neither. Being the true queen is no help, and nor is friendship.

Each issue gives every town one *errand*, which is one of the first three meetings below. You can try it
once, until the next issue or the Assize. If you're in a town that has one, you must try it or make an
arrest. Nan claims one town at each of the issues of 1511 and 1516, and two at each of the last two. In
those towns the errand is to face her.

| Meeting | You succeed if | Renown |
|-|-|-|
| Overhear the truth | you aren't recognized | +10 if you succeed |
| Give an order | you're recognized | +10 if you succeed |
| Face the impostor | the witness backs you | +20 if you succeed, and −10 if the witness backs Nan |
| Arrest the forger | you're recognized | +20 if you succeed |

Success makes the town your friend, and failure loses it. A witness who backs neither of you answers
Nan's claim, and changes nothing else. You also lose a town if her claim there is still unanswered at the
next issue or the Assize. Nothing else changes a friendship.

### The chest and taxes

Your chest holds 600 pennies of one issue. Every year that you spend in Crownbridge ends by filling it
with the newest, whatever it held. You can scatter them all in a town, before that year's meeting. Each
penny in that town's purses then either stays, or is swapped for a scattered one.

A town pays taxes when its errand is an order, you're obeyed, and your chest is empty, even if you
scattered it there that year. No other meeting pays, not even an arrest. A chest that isn't empty keeps
what it holds, and then the meeting says nothing of taxes.

Taxes fill the chest with the newest penny that could have reached that town, whether or not its people
hold any. The meeting shows that penny and how like you it is, and says so if a newer one hasn't come
that far. You can scatter them from the next year on. They come out of the reeve's strongbox, so the
town's pennies and purses stay as they are, and they earn no renown or friendship beyond the order's.

### Forgers

When the penny of 1506, 1511, 1516 or 1521 is struck, a forger settles in each town that Nan will claim at
the next issue, unless it has one. He stays until he's arrested, and a cleared town can get another, who
has to be found afresh.

At each year's end, before trade and the mint's work, each forger adds 150 pennies to his town. Of the
issues that it then holds, he copies the one most like Nan that year, or the oldest on a tie. His pennies
are just like yours.

Each truth that you overhear names one forger whom you didn't know of, if there is one. He's the nearest
by roads, or on a tie the one whose town the Assize hears first. From then on he's marked, and his town
shows which penny he's copying. Until then, only the town's figures and pennies can give him away before
the verdict. Nan isn't named before 1511.

In a known forger's town you may order his arrest as the year's meeting, with the same three people and
purses. The errand waits, and a claim of Nan's stays unanswered. If there's no errand, you may let the
year pass instead. If there is one, two tabs choose between them, and the town opens on the errand, after
a reload too.

If the arrest fails, you may try in another year. If it succeeds he's gone, and at that year's end, all
the town's pennies of the issue that he'd have copied are struck again. They become the issue there that's
most like you, or the oldest on a tie. The ending shows where each forger was caught or is still at large.

### The Great Assize

Each town sends one of its three people as a witness, who judges the faces of 1531. A friend sends
whoever gives you the best vote, and any other town whoever gives you the worst. One who backs neither
counts for nobody. You lose the crown if Nan has more witnesses, and otherwise keep it, even on a tie.

### Renown and the record

Your renown comes from three things.

- **Portraits** earn 1 for each notch younger than you are, or 2 in the feature that's in fashion. A notch
  older costs as much. Early vanity followed by a true last penny costs nothing extra.
- **Travels** are all your meetings, arrests included, at the rates in the table above.
- **The crown** is worth 100 if you keep it.

Your record is the most renown of any reign that kept the crown. It's brought up to date when you begin
the next reign. A record that's already in the save stands, however it was earned, and is never lowered.

### How you're remembered

You're *honest* if your six portraits were at least 90% like you, on average, when they were struck. They
are *too old* if they have more notches of age, in all, than the faces that sat for them. So they aren't
if your younger features exactly cancel your older ones. You get the first name that fits.

| If you | You keep the crown as | You lose it as |
|-|-|-|
| keep the crown with 480 renown or more | the Great | |
| are honest | the Plain | the Forgotten |
| have portraits that are too old | the Venerable | the Untimely |
| are none of those | the Well-Preserved | the Ever-Young |

## Saves

The reign is saved in the browser after every move, and so is a half-made portrait. Every tab plays
the same reign, and a move in one that has fallen behind only brings it up to date. Abdicating gives up
that reign, however far another tab has taken it. A browser that's killed can lose its last minute of
saves.

If storage is full or blocked, the reign goes on, and every screen says under the top bar that it isn't
saved. The notice can't be dismissed, and goes with the next move that there's room for, which saves all
the others too. But if another tab has saved since, the saved reign wins and the unsaved moves go. The
tab catches up as soon as it hears of that, or else its next move, even abdicating, does nothing else.

A save holds a seed, the moves, the record, and the edition of the rules that it was played by. These
rules are edition 3, and a save that names none is of edition 1.

- **A save that can't be read, or is of another edition, isn't played back,** and adds nothing to the
  record. The first screen says which it is, and whether the record carries over. It does if the save is
  JSON and its record can be read, so a save that's cut short loses it. Once a new reign begins, the old
  text is kept under `penny.unread` if there's room.
- **A move that can be read, but that the rules forbid, is left out.** The reign goes on, under a
  notice that it may not be as it was played. Damage that leaves a lawful reign isn't noticed.
- **A tab that's left open across an upgrade takes a newer edition's reign for one that can't go on.**
  "Take the crown" there replaces it, though the record survives. Reload that tab first, and the newer
  reign plays on.

## What is proved, and what is only tested

### Proved

The proofs hold for every seed and every move. They cover the code in site/src/rules and
site/src/tales/epitaph.stet.

- **The rules from "The years" to "The Great Assize" are proved,** apart from what the next two lists
  name. So are the record's rules, for any record that could be read.
- **Nothing in the rules panics,** whatever the save holds. That covers every move and replay, and working
  out your renown, your name and the figures that you plan by.
- **You're never stuck.** There's always a move to make until the verdict, and a move out of turn changes
  nothing.
- **Nobody who holds your exact portrait backs Nan.**
- **No forger is stopped** unless you've heard of him, and then been recognized in his town.
- **Nan claims some town at every issue from 1511,** and none before.
- **The figures that you plan by are sound.** The mint's forecast is the portrait's true likeness in each
  year that's left. A town's share of pennies like you is 0 exactly when none passes for you, and 100 only
  when all do. The penny that the map shows for a town is its commonest.
- **Your name is true to the verdict,** and the four that speak of age are true to your portraits. A queen
  who never made any feature younger is never "the Ever-Young".
- **A press changes only the save that it was meant for.** A move or a portrait is added exactly when the
  save still holds the seed and moves that you saw. A new reign replaces only one with the seed that you
  chose to leave, or a save that you were told can't be played, and it's marked with this edition. A save
  that's found to be of another edition isn't played back.

### Where the proofs stop

- They stop at the page. What a screen shows or keeps secret, what a button or a slider does, and that a
  tab reports truly what you saw are only tested. So is that drawing a screen doesn't panic, though the
  compiler guards the sums and indexes that it can't prove safe.
- They stop at the browser's storage. That a save is written there, that its edition and record are read
  back rightly, and that it plays back as the same reign are only tested.
- They take the map and some amounts from the code: the roads and their traffic, the share that's melted,
  the new metal and the size of the chest. The tests have their own copy of each.
- They say which pennies a purse may hold, and not how likely each is. A scattering that reached no
  purse would satisfy them.

### Only tested

- All renown is only tested, with the fashions, and so is who counts as honest or great.
- Tests check how many towns have each kind of errand, including how many Nan claims.
- Tests check that pennies do spread, how fast, and that old ones linger in the hills.
- Tests check that a purse is drawn by its town's mix, that spenders hold newer pennies than hoarders do,
  and who picks up scattered ones.
- Tests check a town's share of pennies like you when it's between 0 and 100, and the years in which the
  mint says that a penny will pass.
- Whole reigns of random choices are played beside a plain model, which has its own money, chest, taxes,
  forgers, friends, renown and votes (rules/model.tests).
- Honesty usually keeps the crown and steady vanity loses it, for simple computer players. Over 1,000
  seeds, an honest one who sees only what the page shows kept it 87% of the time if she hunted forgers, and
  69% if she ignored them. One who sees into every purse kept it 91% and 75% of the time.
- Two reigns are played through the page's controls, and the faces, pennies and figures on each screen
  are compared with the rules (readback.tests). Other page tests try the first year above, double clicks
  and a phone's screen. How the drawings look was checked by eye.
- The tests of saving try reloads, damaged saves and forbidden moves. They also play two tabs beside a
  model while storage fills and saves are missed, and check that the reign on the screen is the saved one,
  or that the next move brings it up to date, or that the screen says it isn't saved (saving.tests).
- Tests check that a seed always deals the same reign, and that moves are always saved in the same words.
  Saved reigns depend on both, and nothing else notices that the edition should go up.
- An emulated finger checks that scrolling never changes a portrait. A touch that stops a coasting page is
  tested only as a list of events, and was tried in the browser only by hand, also emulated.
- The button that closes the rules is checked to be in sight, in windows from 280 by 200 to 1920 by 1080.
- The sliders and the forecast are checked to show with forced colors, light and dark, where the years that
  pass are solid and the rest hollow. test/forced_colors.mjs emulates those, and looks at the pixels.

## Working on the code

    stet test           # runs the tests, some of which need Chromium
    stet test --scripts # also looks at the built site with forced colors
    stet prove          # proves the claims
    stet release        # writes the site to site/dist

| In site/src | What it has |
|-|-|
| rules/ | The game, with no vars or views, and most of the claims. Start at reign.stet |
| saving.stet | This tab's copy of the save, and how it keeps in step with other tabs |
| game.stet | The reign that's played back from that save, and the presses that change it |
| screens/ | A view for each stage of a reign, and the pieces that they share |
| art/ | The faces, the pennies and the map |
| tales/ | What people say, and how you're remembered |

AGENTS.md says where the styles and tests go.

**The edition must go up** whenever the same seed and moves could give another reign, or a save's words
change their meaning. That's any change to which moves are allowed or what one does, to what a seed
deals, to the map or the amounts, to how faces are judged, or to renown or the verdict. It includes a
bug's fix, and a new version of Stet whose random numbers differ. Wording, pictures and the layout don't
count. Raise `current_edition` in rules/save.stet, and keep the names and meanings of `edition` and
`earlier_best`, so that every edition can read them.

The page uses Stet's look, icons, dialogs and tabs. It leaves out extra/zoomable, since all nine towns fit
on a phone and the choices are repeated as a list; extra/data_table, since its rows of pennies are pictures
with nothing to sort; and tooltips and toasts, since every figure and result stays on the screen. The
storage slot's own notice of a failed save is turned off, since it covers controls and doesn't come back.
The forger's anvil is drawn by hand, since the icons' one looks like a prize cup, and their hammer like the
gavel of an arrest.
