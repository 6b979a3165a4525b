# The Face on the Penny

A game in a web page, drawn in HTML and SVG. You are Queen Aldith, whose subjects have only ever
seen her on money. Flattering portraits earn renown, but you keep aging, and people know you only
where the pennies still look like you.

    stet run --watch    # serves it at http://127.0.0.1:8080, and needs Node 22.15 or later
    stet test           # some of the page tests need Chromium
    stet prove
    stet release        # writes the site to site/dist

It's written in Stet, whose pages are experimental. It has been tried only in Chromium.

## How to play

1. **At the mint,** every five years, adjust five features of your portrait. A chart shows the years
   in which that penny will pass for you. You can also make it older than you are, at a price.
2. **On the map,** ride one road a year, or stay put. Each town wants an order given, for which you
   must be recognized, or has a truth to overhear, for which you mustn't be.
3. **In a town,** approach one of three people. You know each one's habits with money, and glimpse one
   of their three pennies. Success makes the town your friend, and failure loses it.
4. **A year in Crownbridge** fills your chest with the newest penny, to scatter where you like.
5. **From 1511** a young impostor, Nan Simnel, claims towns. In 1531 each town sends a witness to the
   Great Assize, and they decide which of you is queen.

The reign is saved in the browser after every move.

## The rules that it keeps

### Proved

- **People judge a face only against the pennies in their purse.** Someone recognizes a face exactly
  when one of those pennies is at least 80% like it. An order is obeyed exactly when they do, and the
  truth is overheard exactly when they don't. In a town, the queen is judged as she looks that year,
  by a purse from that town and year.
- **A purse holds only pennies of issues that are in its town.**
- **No penny is anywhere before its issue,** or sooner than it could have come from the mint at one
  road a year. That covers towns, purses and the queen's chest.
- **Pennies travel along roads.** A new issue starts in the capital alone. In a year of trade, any
  other town gains pennies of an issue only if a road joins it to a town that had some, and trade
  neither makes nor loses a penny. The queen, who carries the chest, moves only along roads.
- **A witness backs the closer likeness:** the claimant who is more like some penny in the purse than
  the other is like any. Being the true queen is no help, and nobody who holds her exact portrait
  backs the impostor.
- Likeness is 100% less one for each notch of difference, and nobody's face grows younger.

### Only tested

- That pennies do spread, how fast, and that old ones linger in the hills.
- Which face the queen and the impostor have in a given year. The claims take those as they come.
- That a purse has three pennies, and that spenders hold newer ones than hoarders do.
- The calendar, friendships, renown and epitaphs, and how the Assize is put together: which purses
  are heard, and how the votes are counted.
- That honesty usually keeps the crown and steady vanity loses it, for a simple computer player.
- Everything that the page shows. Page tests read back the figures, play whole reigns, and try
  reloads, two tabs, damaged saves, double clicks and a phone's screen. How the drawings look was
  checked by eye.

### Where the brief was silent

- The pennies that someone "has handled" are the three in their purse. Nobody remembers a penny that
  they've spent, or an earlier visit from the queen.
- A witness goes by each claimant's best penny, even if neither reaches 80%. On an exact tie they back
  neither, and if the Assize is tied the queen keeps the crown.
- A friendly town sends the witness who suits the queen best, and any other town sends the one who
  suits her worst. Friendship never changes how a witness judges.
- The realm starts with the late queen's pennies, so an aging Aldith may be known by her mother's face.
- The mint melts down old pennies only in the capital, and adds new metal there each year.

## The code

| In site/src | What it has |
|-|-|
| rules/ | The game, with no vars or views, and all the claims. Start at reign.stet |
| game.stet | The saved seed and moves, from which the reign is played again |
| screens/ | A view for each stage of a reign, with its page tests |
| art/ | The faces, the pennies and the map |
| tales/ | What people say |

The styles are in site/styles. The page uses Stet's look, icons and dialogs. It leaves out
extra/zoomable, since all nine towns fit on a phone and the choices are repeated as a list;
extra/data_table, since its rows of pennies are pictures with nothing to sort; and tooltips and
toasts, since every figure and result stays on the screen.
