/* Forgers that the queen has heard of. */

.forger-mark {
  display: inline-flex;
  align-items: center;
  gap: 0.3em;
  padding: 0.05em 0.5em;
  border-radius: 1em;
  background: var(--forger);
  color: #fff;
  font-size: 0.9em;
  font-weight: 700;
  white-space: nowrap;
}

.anvil { flex: none; width: 1.25em; height: 1.25em; }
.marker .forger-mark { position: absolute; top: 48%; right: -30%; width: 48%; height: 48%; padding: 6%; border-radius: 50%; box-shadow: 0 0 0 2px #fffbe9; }
.marker .forger-mark svg { width: 100%; height: 100%; }
.marker .forger-mark span { display: none; }
.destination { position: relative; }
.destination:has(.forger-mark) strong { padding-right: 4.8em; }
.destination .forger-mark { position: absolute; top: 7px; right: 12px; }

.forgery { display: grid; grid-template-columns: 38px auto; align-items: center; justify-content: start; gap: 12px; font-size: 0.92rem; line-height: 1.3; }
.outcome .forgery { justify-self: center; text-align: start; }

/* The ending's list. */
.reckoning { display: grid; gap: 6px; text-align: center; }
.reckoning h3 { color: var(--faded); font-size: 0.78rem; font-weight: 400; letter-spacing: 0.08em; text-transform: uppercase; }
.reckoning ul { display: flex; flex-wrap: wrap; justify-content: center; gap: 6px 20px; margin: 0; padding: 0; }
.reckoning li { display: flex; align-items: center; gap: 6px; margin: 0; font-size: 0.92rem; }
.reckoning .caught { color: var(--good); }
.reckoning .at-large { color: var(--bad); }
