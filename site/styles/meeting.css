/* A meeting, and a witness at the Assize: the purse beside the faces, and what comes of it. */

.meeting { display: grid; justify-items: center; gap: 22px; }
.comparison { display: flex; align-items: center; justify-content: center; gap: 26px; width: 100%; }
.comparison figure { display: grid; flex: 0 1 250px; min-width: 0; gap: 10px; text-align: center; }
.comparison figcaption { color: var(--cream); font-size: 1.05rem; }

.purse {
  display: grid;
  flex: 0 1 580px;
  grid-template-columns: repeat(3, minmax(0, 1fr));
  gap: 16px;
  margin: 0;
  padding: 30px 22px 16px;
  border: 2px dashed #a67c48;
  border-radius: 14px 14px 44px 44px;
  background: radial-gradient(#5a3a20, #3a2413);
  box-shadow: 0 0 0 7px #3a2413, 0 10px 24px rgb(0 0 0 / 0.6);
}

.purse li { display: grid; margin: 0; text-align: center; animation: flip 0.45s backwards; }
.purse li:nth-child(2) { animation-delay: 0.2s; }
.purse li:nth-child(3) { animation-delay: 0.4s; }
.purse .penny { margin-bottom: 10px; }
.purse strong { font-size: 1.1rem; font-weight: 400; line-height: 1.3; }
.purse .held-up .penny { translate: 0 -12px; animation: lift 0.3s 0.8s backwards; }
.purse .best { justify-self: center; padding-inline: 8px; border-radius: 12px; background: rgb(0 0 0 / 0.45); font-weight: 700; }

.outcome { display: grid; gap: 6px; text-align: center; animation: appear 0.4s 0.8s backwards; }
.outcome h3 { font-size: 1.6rem; }
.outcome > .speech { font-size: 1.3rem; }
.won h3 { color: var(--good); }
.lost h3 { color: var(--bad); }
.reward { color: var(--faded); }

/* What the meeting brought. Each kind gives the box its color. */
.news { display: grid; justify-self: center; gap: 4px; margin-top: 4px; padding: 8px 18px; border: 1px solid; border-radius: 10px; background: var(--panel); }
.taxes { gap: 8px; border-color: var(--gold); }
.gossip, .restrike { border-color: var(--forger); }
.payment { display: grid; grid-template-columns: 44px auto; align-items: center; justify-content: center; gap: 14px; text-align: start; }
.restrike { grid-auto-flow: column; align-items: center; gap: 14px; text-align: start; }
.restrike .coins { display: flex; align-items: center; gap: 6px; }
.restrike .penny { width: 44px; height: 44px; }

@keyframes flip { from { opacity: 0; transform: rotateY(90deg); } }
@keyframes lift { from { translate: 0; } }

@media (max-width: 860px) {
  .comparison { flex-wrap: wrap; gap: 18px 14px; }
  .comparison figure { flex: 1 1 0; max-width: 150px; }
  .purse { flex-basis: calc(100% - 14px); order: 1; max-width: 580px; gap: 8px; padding: 24px 10px 12px; }
  .purse strong { font-size: 1rem; }
  .outcome h3 { font-size: 1.3rem; }
  .outcome > .speech { font-size: 1.08rem; }
  .restrike { grid-auto-flow: row; justify-items: center; gap: 8px; text-align: center; }
}
