/* Arriving in a town, and choosing whom to approach. */

.town { display: grid; grid-template-columns: var(--stake, 290px) minmax(0, 1fr); gap: 22px 26px; }
.town:has(.rivalry) { --stake: 320px; }
.town .scene { grid-column: 1 / -1; }
.stake { display: grid; align-content: start; gap: 18px; }
.faces { display: grid; grid-auto-flow: column; grid-auto-columns: minmax(0, 1fr); gap: 12px; }
.local-money { display: grid; grid-template-columns: 76px 1fr; align-items: center; gap: 12px; line-height: 1.25; }
.local-money .till { width: 100%; }
.rivalry { display: grid; grid-template-columns: auto minmax(0, 1fr); align-items: end; gap: 4px; font-size: 0.8rem; }
.rivalry .labels { display: grid; font-weight: 700; line-height: 1.2; }
.rivalry .issues { grid-template-columns: repeat(7, minmax(0, 1fr)); gap: 3px; }
.quiet { place-self: center; }

.folk { display: grid; grid-template: auto 1fr / repeat(3, minmax(0, 1fr)); gap: 14px 18px; }
.goal { grid-column: 1 / -1; color: var(--gold); font-size: 1.12rem; text-align: center; }

.folk .candidate {
  display: grid;
  align-content: start;
  justify-items: center;
  justify-content: stretch;
  padding: 20px 16px;
  border: 1px solid var(--edge);
  border-radius: 10px;
  background: var(--panel);
  text-align: center;
  transition: translate 0.15s, border-color 0.15s;
}

.folk .candidate:hover { border-color: var(--gold); translate: 0 -4px; }
.candidate .cameo { width: 78%; height: auto; }
.trade { margin-top: 12px; font-size: 1.3rem; }
.clues { display: grid; gap: 10px; width: 100%; }
.glimpse { display: grid; grid-template-columns: 1.5fr 1fr 1fr; align-items: center; gap: 8px; }
.glimpse .penny { width: 100%; height: auto; }
.seen { font-size: 0.95rem; }

.unseen {
  display: grid;
  place-items: center;
  aspect-ratio: 1;
  border: 2px dashed #6c7c69;
  border-radius: 50%;
  color: var(--faded);
  font-size: 1.4rem;
}

/* The choice between a town's errand and an arrest. */
.business { display: grid; align-content: start; gap: 12px; }
.business [role="tablist"] { justify-content: center; }
.business [role="tab"] { gap: 8px; font-size: 1.1rem; }
.business [role="tab"] .purpose { flex: none; width: 28px; }
.business .pass { justify-self: center; border-color: var(--gold); color: var(--gold); }
.arresting .candidate { border-color: var(--forger); box-shadow: 0 0 0 1px var(--forger); }
.waiting { display: block; color: var(--faded); }

@media (max-width: 860px) {
  .town { grid-template-columns: minmax(0, 1fr); gap: 14px; }
  .faces { grid-auto-columns: 68px; }
  .stake { display: flex; flex-wrap: wrap; align-items: center; gap: 12px; padding: 12px; }
  .local-money { flex: 1 1 min-content; grid-template-columns: 60px 1fr; }
  .stake :is(.chest, .rivalry, .forgery) { flex-basis: 100%; }
  .folk { grid-template: none / minmax(0, 1fr); gap: 10px; }
  .folk .candidate { grid-template-columns: 104px 1fr; align-items: center; gap: 0 16px; justify-items: start; padding: 12px; text-align: start; }
  .candidate .cameo { grid-row: span 2; width: 100%; }
  .trade { margin: 0; font-size: 1.1rem; }
  .clues { gap: 4px; }
  .glimpse { max-width: 160px; }
  .business [role="tab"] { flex: 1; min-width: 0; height: auto; padding: 6px; font-size: 1rem; line-height: 1.15; text-align: start; white-space: normal; }
}
