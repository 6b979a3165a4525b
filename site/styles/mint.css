.mint {
  display: grid;
  grid-template-columns: 1fr 1.3fr 380px;
  grid-template-areas: "title title title" "mirror die tools" "rival die tools" "figures prospects strike";
  grid-template-rows: auto 1fr auto auto;
  align-items: center;
  gap: 14px 40px;
}

.mint > header { grid-area: title; display: grid; gap: 4px; text-align: center; }
.mint .speech { color: var(--faded); }
.mirror { grid-area: mirror; }
.die { grid-area: die; }
.tools { grid-area: tools; display: grid; gap: 12px; }
.mint .figures { grid-area: figures; flex-wrap: wrap; }
.prospects { grid-area: prospects; }
.rival { grid-area: rival; display: grid; grid-template-columns: 72px 1fr; align-items: center; gap: 14px; line-height: 1.25; }
.strike { grid-area: strike; }

.mirror, .die { display: grid; justify-items: center; gap: 12px; text-align: center; }
.mirror .cameo { max-width: max(220px, 38vh); }
.die .penny { max-width: max(280px, 52vh); }
.tracing { fill: none; stroke: #fff; stroke-width: 1.8; stroke-linecap: round; stroke-dasharray: 0.1 3.6; }

.tools .segmented { display: flex; width: 100%; }
.tools .segmented button { flex: 1; padding-inline: 4px; white-space: nowrap; }

.slider { display: grid; grid-template-columns: 1fr auto; }
.slider .name { font-weight: 700; }
.slider .change { color: var(--faded); }
.fashion { margin-left: 8px; color: var(--gold); font-style: italic; font-weight: 400; }

/* The notch under each slider marks the truth. The thumb is 18px wide, and stays inside the track. */
.track { position: relative; grid-column: 1 / -1; }
.track input { display: block; width: 100%; height: 26px; margin: 0; appearance: none; background: none; }
.track input::-webkit-slider-runnable-track { height: 4px; border-radius: 2px; background: #5b6b58; }
.track input::-moz-range-track { height: 4px; border-radius: 2px; background: #5b6b58; }
.track input::-moz-range-thumb { width: 18px; height: 18px; border: 0; border-radius: 50%; background: var(--gold); }

.track input::-webkit-slider-thumb {
  width: 18px;
  height: 18px;
  margin-top: -7px;
  border: 0;
  border-radius: 50%;
  appearance: none;
  background: var(--gold);
}

.track::after {
  content: "";
  position: absolute;
  bottom: -4px;
  left: calc(4px + (100% - 18px) * var(--truth));
  border: 5px solid transparent;
  border-top: 0;
  border-bottom: 7px solid var(--cream);
}

.prospects figcaption { margin-bottom: 6px; color: var(--cream); font-size: 1rem; text-align: center; }
.bars { position: relative; display: flex; align-items: end; gap: 2px; height: 62px; margin: 0 34px 20px 0; }
.bar { position: relative; flex: 1; border-radius: 2px 2px 0 0; background: #4b5f50; transition: height 0.15s; }
.bar.passes { background: var(--gold); }
.bar small { position: absolute; top: 100%; left: 50%; translate: -50%; color: var(--faded); }
.threshold { position: absolute; inset-inline: 0; border-top: 1px dashed var(--cream); }
.threshold small { position: absolute; left: 100%; translate: 5px -55%; color: var(--faded); }

/* Forced colors wipe out any background that isn't a system color, and fill in transparent borders. */
@media (forced-colors: active) {
  .track input::-webkit-slider-runnable-track { background: CanvasText; }
  .track input::-moz-range-track { background: CanvasText; }
  .track input::-webkit-slider-thumb { border: 2px solid CanvasText; background: Highlight; }
  .track input::-moz-range-thumb { box-sizing: border-box; border: 2px solid CanvasText; background: Highlight; }
  .track::after { forced-color-adjust: none; border-bottom-color: CanvasText; }
  .bar { border: 1px solid CanvasText; background: Canvas; }
  .bar.passes { background: Highlight; }
}

@media (max-width: 860px) {
  .mint {
    grid-template-columns: 1fr 1.3fr;
    grid-template-areas: "title title" "mirror die" "figures figures" "tools tools" "rival rival" "prospects prospects" "strike strike";
    grid-template-rows: none;
    gap: 14px;
  }

  .tools { padding-inline: 12px; }
  .tools .segmented button { font-size: 0.9rem; }
  .mint figcaption { font-size: 0.85rem; }
  .mirror, .die { align-self: end; }
  .die figcaption, .mirror figcaption { min-height: 2.9em; }
}
