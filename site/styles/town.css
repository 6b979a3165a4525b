/* Arriving in a town, and the meeting that follows. */

.scene { display: flex; flex-wrap: wrap; align-items: center; justify-content: center; gap: 6px 12px; text-align: center; }
.setting { flex-basis: 100%; font-size: 1.25rem; }

.town { display: grid; grid-template-columns: var(--stake, 290px) minmax(0, 1fr); gap: 22px 26px; }
.town:has(.rivalry) { --stake: 320px; }
.town .scene { grid-column: 1 / -1; }
.stake { display: grid; align-content: start; gap: 18px; }
.faces { display: grid; grid-auto-flow: column; grid-auto-columns: minmax(0, 1fr); gap: 12px; }
.local-money { display: grid; grid-template-columns: 76px 1fr; align-items: center; gap: 12px; line-height: 1.25; }
.local-money .till { width: 100%; }
.chest { display: grid; grid-template-columns: 38px 1fr; align-items: center; gap: 8px 12px; outline: none; line-height: 1.25; }
.chest p { font-size: 0.92rem; }
.chest > svg:not(.penny) { width: 28px; height: 28px; justify-self: center; color: var(--faded); }
.chest button { grid-column: 1 / -1; border-color: var(--gold); color: var(--gold); }
.rivalry { display: grid; grid-template-columns: auto minmax(0, 1fr); align-items: end; gap: 4px; font-size: 0.8rem; }
.rivalry .labels { display: grid; font-weight: 700; line-height: 1.2; }
.rivalry .issues { grid-template-columns: repeat(7, minmax(0, 1fr)); gap: 3px; }
.quiet { place-self: center; }

.folk { display: grid; grid-template: auto 1fr / repeat(3, minmax(0, 1fr)); gap: 14px 18px; }
.goal { grid-column: 1 / -1; color: var(--gold); font-size: 1.12rem; text-align: center; }

.folk .candidate {
  display: grid;
  align-content: start;
  justify-items: center;
  justify-content: stretch;
  padding: 20px 16px;
  border: 1px solid var(--edge);
  border-radius: 10px;
  background: var(--panel);
  text-align: center;
  transition: translate 0.15s, border-color 0.15s;
}

.folk .candidate:hover { border-color: var(--gold); translate: 0 -4px; }
.candidate .cameo { width: 78%; height: auto; }
.trade { margin-top: 12px; font-size: 1.3rem; }
.clues { display: grid; gap: 10px; width: 100%; }
.glimpse { display: grid; grid-template-columns: 1.5fr 1fr 1fr; align-items: center; gap: 8px; }
.glimpse .penny { width: 100%; height: auto; }
.seen { font-size: 0.95rem; }

.unseen {
  display: grid;
  place-items: center;
  aspect-ratio: 1;
  border: 2px dashed #6c7c69;
  border-radius: 50%;
  color: var(--faded);
  font-size: 1.4rem;
}

.meeting { display: grid; justify-items: center; gap: 22px; }
.comparison { display: flex; align-items: center; justify-content: center; gap: 26px; width: 100%; }
.comparison figure { display: grid; flex: 0 1 250px; min-width: 0; gap: 10px; text-align: center; }
.comparison figcaption { color: var(--cream); font-size: 1.05rem; }

.purse {
  display: grid;
  flex: 0 1 580px;
  grid-template-columns: repeat(3, minmax(0, 1fr));
  gap: 16px;
  margin: 0;
  padding: 30px 22px 16px;
  border: 2px dashed #a67c48;
  border-radius: 14px 14px 44px 44px;
  background: radial-gradient(#5a3a20, #3a2413);
  box-shadow: 0 0 0 7px #3a2413, 0 10px 24px rgb(0 0 0 / 0.6);
}

.purse li { display: grid; margin: 0; text-align: center; animation: flip 0.45s backwards; }
.purse li:nth-child(2) { animation-delay: 0.2s; }
.purse li:nth-child(3) { animation-delay: 0.4s; }
.purse .penny { margin-bottom: 10px; }
.purse strong { font-size: 1.1rem; font-weight: 400; line-height: 1.3; }
.purse .held-up .penny { translate: 0 -12px; animation: lift 0.3s 0.8s backwards; }
.purse .best { justify-self: center; padding-inline: 8px; border-radius: 12px; background: rgb(0 0 0 / 0.45); font-weight: 700; }

.outcome { display: grid; gap: 6px; text-align: center; animation: appear 0.4s 0.8s backwards; }
.outcome h3 { font-size: 1.6rem; }
.outcome .speech { font-size: 1.3rem; }
.won h3 { color: var(--good); }
.lost h3 { color: var(--bad); }
.reward { color: var(--faded); }
.news.taxes { gap: 8px; border-color: var(--gold); }
.payment { display: grid; grid-template-columns: 44px auto; align-items: center; justify-content: center; gap: 14px; text-align: start; }

@keyframes flip { from { opacity: 0; transform: rotateY(90deg); } }
@keyframes lift { from { translate: 0; } }

@media (max-width: 860px) {
  .setting, .outcome .speech { font-size: 1.08rem; }
  .town { grid-template-columns: minmax(0, 1fr); gap: 14px; }
  .faces { grid-auto-columns: 68px; }
  .stake { display: flex; flex-wrap: wrap; align-items: center; gap: 12px; padding: 12px; }
  .local-money { flex: 1 1 min-content; grid-template-columns: 60px 1fr; }
  .stake :is(.chest, .rivalry, .forgery) { flex-basis: 100%; }
  .folk { grid-template: none / minmax(0, 1fr); gap: 10px; }
  .folk .candidate { grid-template-columns: 104px 1fr; align-items: center; gap: 0 16px; justify-items: start; padding: 12px; text-align: start; }
  .candidate .cameo { grid-row: span 2; width: 100%; }
  .trade { margin: 0; font-size: 1.1rem; }
  .clues { gap: 4px; }
  .glimpse { max-width: 160px; }
  .comparison { flex-wrap: wrap; gap: 18px 14px; }
  .comparison figure { flex: 1 1 0; max-width: 150px; }
  .purse { flex-basis: calc(100% - 14px); order: 1; max-width: 580px; gap: 8px; padding: 24px 10px 12px; }
  .purse strong { font-size: 1rem; }
  .outcome h3 { font-size: 1.3rem; }
}
