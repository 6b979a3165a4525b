# Reviews

## 2027-01-09: edition 3, with the taxes (f1f11ec)

**No bug found.** All of this was tried on the built site, in Chromium.

- **48 whole reigns,** one for each seed from 0 to 47, with honest, vain and random portraits. They were
  played through the page, beside a separate model of the rules. The towns' figures, chest, taxes,
  forgers, restriking, renown, friends, votes and record all agreed, and 179 reloads changed no screen.
  The model took the faces, errands and fashions from the seed. It took each purse from the page, and
  checked only that its pennies were in that town.
- **Doing things twice:** double clicks and double taps at 43 points of a reign, and Enter twice at 10.
  Only at the Assize did the second one count, where it calls the next witness or hears the verdict.
- **Saves:** 26 odd or damaged ones, full and blocked storage, and two tabs. A tab that was frozen, or
  that came back by the Back button, caught up by itself.
- **Layout:** each screen of a reign's last five years, at ten sizes from 320 to 1920 wide. Nothing
  spilled, and no town on the map was covered by another.

### For the owner to decide

1. **Taxes often aren't in the newest penny,** which is the question at the top of README.md. With seed
   7 and "As I am", spend 1501 in Saltmouth and stay in Fleecing from 1502, approaching the fishwife and
   the weaver. In 1506, scatter and give the order. The ticket would pay pennies of 1506, and she gets
   those of 1501. It isn't rare: 70 of the 264 payments in the 48 reigns were in the issue before. In 3
   of them that penny no longer passed for her, and the newest did.
2. **A queen who never flattered herself can be "the Ever-Young".** With seed 7, stay in Crownbridge and
   always approach the laundress. Be "As I am" four times, and set every slider to its oldest in 1521
   and 1526. Nan wins 8 to 1, and that's the epitaph, though no penny was younger than its sitter. The
   ticket that brought "the Venerable" said that no other epitaph changes, so this isn't counted a bug.
3. **Damage that leaves a lawful reign goes unreported,** as README.md says. A save of 1504 whose seed
   was changed from 7 to 8 opened with 51 renown and 3 friends, in place of 42 and 2. A finished reign
   whose `"moves"` was misspelled opened at the mint in 1501. Neither had a notice.
4. **A save that's cut short loses the record,** since it's no longer JSON. The first screen says so.
5. **A killed browser loses its last moves without a notice,** as README.md says. Killed two seconds
   after a year was played, it came back without that year.
6. **Abdicating gives up the reign however far another tab has taken it.** Press "Abdicate" in 1502, play
   on to 1503 in a second tab, and then agree in the first: the reign is gone. So it is if the first tab
   missed the later saves, and still shows 1502, though that had to be staged. README.md said that any
   press in such a tab only brings it up to date, and now gives this exception.

## 2027-01-09: edition 3 again, where the first review didn't look (eb5cd66)

**One bug found.** The page was tried as the released site, in Chromium.

### Bug: after one failed save, a move in another tab stops this tab from saving or catching up

It's rare, since storage has to be full for a moment, but it loses a whole reign and its record.

1. Open the save `{"edition":3,"seed":7,"moves":[]}`, and fill the site's localStorage under another key.
2. Set every slider to its oldest, and strike the penny. The page rightly says "Your changes couldn't be
   saved on this device." Remove the other key, so that there's room again, and press "Dismiss".
3. Open a second tab, which is at the mint in 1501. Choose "A goddess", strike it, and close that tab.
4. In the first tab, play on to the verdict. Stay in Crownbridge, approach the laundress for each errand,
   make no arrest, and set every slider to its oldest. She keeps the crown 9 to 0, with −287 renown.
5. Press "Reign again", and reload.

**The right answer:** the first press in step 4 brings the tab up to date with the goddess's reign, and
each later move is saved. README.md says that the reign is saved after every move, that every tab plays
the same reign, and that a move in one that has fallen behind only brings it up to date.

**What it did:** the first tab played its own reign to the end and began another, with no further notice.
None of those 81 moves was saved, though there was room. The reload showed the goddess's reign on the map
in 1501, and there was no record. If the notice isn't dismissed it stays up, and the loss is the same. If
the second tab makes no move, everything is saved and the record is −287.

### What else was tried, and held

- **Five whole reigns by keyboard alone,** on seeds that the game dealt, with arrests and scatterings.
  Each press made just one move, and the focus was never lost. A held Enter made one move, and didn't
  abdicate. Clicking on through the Assize never skipped the ending, at seven sizes.
- **The mint:** a drag saved every notch, also on a processor slowed six times, and two tabs shared a die.
- **A real upgrade,** from a build of edition 2 with a reign in 1513. The record of 500 carried over.
- **Saves:** the largest seed, records at the ends of 64 bits, 200,000 forbidden moves, moves nested
  100,000 deep, an empty text, and site data cleared in mid-reign.
- **Purses,** which the first review took from the page. Over 20,000 seeds in one town, each habit drew
  each issue as often as it should. README.md's 87%, 69%, 91% and 75% came out again over 1,000 seeds, and
  `stet test --js` passes.
- **The rules and the abdication dialogs** on screens down to 320 by 256, reduced motion, and the names
  that a screen reader is given for the controls. No real screen reader or phone was used.

### For the owner to decide

1. **On a phone, scrolling the mint can change the portrait.** With seed 7 at 375 by 667, swipe up from
   near the right end of the Hair slider, to reach "Strike this penny". The page scrolls, but the hair
   also goes from 4 to 18: 86% like her and −14 renown, in place of 100% and 0. The penny and those figures
   have scrolled out of sight by then, and a strike can't be undone. It was seen with emulated touch.
2. **In high-contrast mode, the mint's sliders can't be seen.** With forced colors emulated, their tracks
   and thumbs vanish, and so do the forecast's bars. Only the marks of the truth are left. The four
   manners and the words are still there, and the map is readable.
3. **A tab that was left open across an upgrade offers to replace the newer reign.** With edition 2 still
   open, begin a reign of edition 3 in another tab. The old tab says that it "can't go on", though a
   reload would open it, and "Take the crown" there replaces it. Its copy under `penny.unread` is lost too,
   once the crown is taken again in the newer tab. The record survives.
4. **The notice of a failed save comes only once.** Dismissed in 1506 with storage still full, it hadn't
   come back by 1515, and none of those years was saved.
