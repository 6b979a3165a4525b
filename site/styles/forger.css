/* Forgers that the queen has heard of. */

.forger-mark {
  display: inline-flex;
  align-items: center;
  gap: 0.3em;
  padding: 0.05em 0.5em;
  border-radius: 1em;
  background: var(--forger);
  color: #fff;
  font-size: 0.9em;
  font-weight: 700;
  white-space: nowrap;
}

.anvil { flex: none; width: 1.25em; height: 1.25em; }
.marker .forger-mark { position: absolute; top: 48%; right: -30%; width: 48%; height: 48%; padding: 6%; border-radius: 50%; box-shadow: 0 0 0 2px #fffbe9; }
.marker .forger-mark svg { width: 100%; height: 100%; }
.marker .forger-mark span { display: none; }
.destination { position: relative; }
.destination:has(.forger-mark) strong { padding-right: 4.8em; }
.destination .forger-mark { position: absolute; top: 7px; right: 12px; }

.forgery { display: grid; grid-template-columns: 38px auto; align-items: center; justify-content: start; gap: 12px; font-size: 0.92rem; line-height: 1.3; }
.outcome .forgery { justify-self: center; text-align: start; }
.news { display: grid; justify-self: center; gap: 4px; margin-top: 4px; padding: 8px 18px; border: 1px solid var(--forger); border-radius: 10px; background: var(--panel); }
.news .speech { font-size: 1.1rem; }
.restrike { grid-auto-flow: column; align-items: center; gap: 14px; text-align: start; }
.restrike .coins { display: flex; align-items: center; gap: 6px; }
.restrike .penny { width: 44px; height: 44px; }

/* The choice between a town's errand and an arrest. */
.business { display: grid; align-content: start; gap: 12px; }
.business [role="tablist"] { justify-content: center; }
.business [role="tab"] { gap: 8px; font-size: 1.1rem; }
.business [role="tab"] .purpose { flex: none; width: 28px; }
.business .pass { justify-self: center; border-color: var(--gold); color: var(--gold); }
.arresting .candidate { border-color: var(--forger); box-shadow: 0 0 0 1px var(--forger); }
.waiting { display: block; color: var(--faded); }

/* The ending's list. */
.reckoning { display: grid; gap: 6px; text-align: center; }
.reckoning h3 { color: var(--faded); font-size: 0.78rem; font-weight: 400; letter-spacing: 0.08em; text-transform: uppercase; }
.reckoning ul { display: flex; flex-wrap: wrap; justify-content: center; gap: 6px 20px; margin: 0; padding: 0; }
.reckoning li { display: flex; align-items: center; gap: 6px; margin: 0; font-size: 0.92rem; }
.reckoning .caught { color: var(--good); }
.reckoning .at-large { color: var(--bad); }

@media (max-width: 860px) {
  .business [role="tab"] { flex: 1; min-width: 0; height: auto; padding: 6px; font-size: 1rem; line-height: 1.15; text-align: start; white-space: normal; }
  .restrike { grid-auto-flow: row; justify-items: center; gap: 8px; text-align: center; }
}
