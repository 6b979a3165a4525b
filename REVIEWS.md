# Reviews

## 2027-01-09: edition 3, with the taxes (f1f11ec)

**No bug found.** All of this was tried on the built site, in Chromium.

- **48 whole reigns,** one for each seed from 0 to 47, with honest, vain and random portraits. They were
  played through the page, beside a separate model of the rules. The towns' figures, chest, taxes,
  forgers, restriking, renown, friends, votes and record all agreed, and 179 reloads changed no screen.
  The model took the faces, errands and fashions from the seed. It took each purse from the page, and
  checked only that its pennies were in that town.
- **Doing things twice:** double clicks and double taps at 43 points of a reign, and Enter twice at 10.
  Only at the Assize did the second one count, where it calls the next witness or hears the verdict.
- **Saves:** 26 odd or damaged ones, full and blocked storage, and two tabs. A tab that was frozen, or
  that came back by the Back button, caught up by itself.
- **Layout:** each screen of a reign's last five years, at ten sizes from 320 to 1920 wide. Nothing
  spilled, and no town on the map was covered by another.

### For the owner to decide

1. **Taxes often aren't in the newest penny,** which is the question at the top of README.md. With seed
   7 and "As I am", spend 1501 in Saltmouth and stay in Fleecing from 1502, approaching the fishwife and
   the weaver. In 1506, scatter and give the order. The ticket would pay pennies of 1506, and she gets
   those of 1501. It isn't rare: 70 of the 264 payments in the 48 reigns were in the issue before. In 3
   of them that penny no longer passed for her, and the newest did.
2. **A queen who never flattered herself can be "the Ever-Young".** With seed 7, stay in Crownbridge and
   always approach the laundress. Be "As I am" four times, and set every slider to its oldest in 1521
   and 1526. Nan wins 8 to 1, and that's the epitaph, though no penny was younger than its sitter. The
   ticket that brought "the Venerable" said that no other epitaph changes, so this isn't counted a bug.
3. **Damage that leaves a lawful reign goes unreported,** as README.md says. A save of 1504 whose seed
   was changed from 7 to 8 opened with 51 renown and 3 friends, in place of 42 and 2. A finished reign
   whose `"moves"` was misspelled opened at the mint in 1501. Neither had a notice.
4. **A save that's cut short loses the record,** since it's no longer JSON. The first screen says so.
5. **A killed browser loses its last moves without a notice,** as README.md says. Killed two seconds
   after a year was played, it came back without that year.
6. **Abdicating gives up the reign however far another tab has taken it.** Press "Abdicate" in 1502, play
   on to 1503 in a second tab, and then agree in the first: the reign is gone. So it is if the first tab
   missed the later saves, and still shows 1502, though that had to be staged. README.md said that any
   press in such a tab only brings it up to date, and now gives this exception.
