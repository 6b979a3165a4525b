/* Forgers that the queen has heard of. */

.forger-mark {
  display: inline-flex;
  align-items: center;
  gap: 0.3em;
  padding: 0.05em 0.5em;
  border-radius: 1em;
  background: var(--forger);
  color: #fff;
  font-size: 0.9em;
  font-weight: 700;
  white-space: nowrap;
}

.forger-mark svg { width: 1em; height: 1em; }
.plaque .forger-mark { position: absolute; bottom: 100%; left: 50%; translate: -50% -1px; box-shadow: 0 0 0 1px #fffbe9; }
.destination { position: relative; }
.destination .forger-mark { position: absolute; top: 7px; right: 12px; }

.forgery { display: grid; grid-template-columns: 38px auto; align-items: center; justify-content: start; gap: 12px; font-size: 0.92rem; line-height: 1.3; }
.outcome .forgery { justify-self: center; text-align: start; }
.news { display: grid; justify-self: center; gap: 4px; margin-top: 4px; padding: 8px 18px; border: 1px solid var(--forger); border-radius: 10px; background: var(--panel); }
.news .speech { font-size: 1.1rem; }
