.road-screen {
  display: grid;
  grid-template-columns: minmax(0, 1fr) 380px;
  grid-template-rows: auto 1fr;
  gap: 14px 26px;
}

.realm { display: grid; grid-row: span 2; align-content: start; gap: 12px; }

/* Everything on the map is sized by its width, in cqw. */
.map {
  position: relative;
  container-type: inline-size;
  overflow: hidden;
  border-radius: 8px;
  background: radial-gradient(#f1e3bf 45%, #d8c08d);
  box-shadow: 0 0 0 3px #6d5224, 0 8px 24px rgb(0 0 0 / 0.5);
  color: #3b2914;
}

.landscape { display: block; width: 100%; fill: none; stroke-linecap: round; stroke-linejoin: round; }
.highland { fill: #a98b55; opacity: 0.2; }
.sea { fill: #9dbab0; stroke: #566f66; stroke-width: 2; }
.shallows { stroke: #8c7441; stroke-width: 16; opacity: 0.16; }
.river { stroke: #9dbab0; stroke-width: 6; }
.wave, .reed { stroke: #5c7a69; stroke-width: 1.5; }
.tree { fill: #9fae75; stroke: #5d6a3d; stroke-width: 1.5; }
.peak { fill: #e6d5ab; stroke: #7a6038; stroke-width: 1.8; }
.shade { fill: #7a6038; opacity: 0.35; }
.road { stroke: #6b4a26; }
.road.highway { stroke-width: 10; }
.road.lane { stroke-width: 5; }
.road.track { stroke-width: 2.5; stroke-dasharray: 7 7; }

/* Dots of the newest penny, on the roads that it has started along. */
.traffic { stroke: var(--alloy); stroke-width: 8; filter: drop-shadow(0 0 1px #2b1a08); animation: travel linear infinite; }
.traffic.highway { --gap: 24px; animation-duration: 1.2s; }
.traffic.lane { --gap: 40px; animation-duration: 2.8s; }
.traffic.track { --gap: 72px; animation-duration: 8s; }
.landscape .traffic { stroke-dasharray: 0 var(--gap); }
@keyframes travel { from { stroke-dashoffset: var(--gap); } }

.map .marker {
  position: absolute;
  width: 10cqw;
  height: 10cqw;
  min-height: 0;
  padding: 0;
  border-radius: 50%;
  translate: -50% -50%;
  color: inherit;
  opacity: 1;
  transition: scale 0.15s;
}

.map .marker:enabled { box-shadow: 0 0 0 0.4cqw #fffbe9, 0 0 1.8cqw 0.9cqw #e3a008; cursor: pointer; }
.map .marker:enabled:is(:hover, :focus-visible, .pointed-at) { z-index: 1; scale: 1.12; }
.map .marker:focus-visible { outline: 3px solid #3b2914; }
.map .till { display: block; width: 100%; height: 100%; }
.just-struck .till { animation: stamp 0.7s cubic-bezier(0.6, 0, 0.9, 0.6); }
@keyframes stamp { from { scale: 4; opacity: 0; } 25% { opacity: 1; } 85% { scale: 0.9; } }

.plaque {
  position: absolute;
  top: 104%;
  left: 50%;
  display: grid;
  padding: 0.2cqw 0.9cqw;
  border-radius: 4px;
  translate: -50%;
  background: rgb(250 242 218 / 0.92);
  box-shadow: 0 1px 2px rgb(60 40 10 / 0.4);
  font-size: max(10px, 2cqw);
  line-height: 1.1;
  text-align: center;
  white-space: nowrap;
}

.plaque small { color: #6a5638; font-size: 0.86em; }
.plaque small.familiar { color: #17602c; font-weight: 700; }
.friend { width: 0.85em; height: 0.85em; margin-left: 0.25em; fill: #c22d45; color: #c22d45; }
.here { position: absolute; top: -22%; left: -42%; width: 62%; }
.marker .here .cameo { width: 100%; height: auto; }

.marker .purpose { position: absolute; top: -10%; right: -22%; width: 44%; box-shadow: 0 0 0 2px #fffbe9; }

.choices { display: grid; align-content: start; gap: 7px; }
.choices .screen-title { font-size: 1.6rem; }

.choices .destination {
  display: grid;
  grid-template-columns: auto 1fr;
  align-items: center;
  gap: 0 12px;
  padding: 7px 12px;
  border: 1px solid var(--edge);
  border-radius: 8px;
  background: var(--panel);
  line-height: 1.25;
  text-align: start;
}

.choices .destination:hover { border-color: var(--gold); }
.destination .purpose { grid-row: span 2; }
.destination .about { display: flex; justify-content: space-between; gap: 8px; color: var(--faded); font-size: 0.92rem; }
.destination b { color: var(--cream); }

.likenesses { display: grid; align-self: start; gap: 12px; padding: 14px; }
.you { display: grid; grid-template-columns: 84px 1fr; align-items: center; gap: 14px; }

@media (max-width: 860px) {
  .road-screen { grid-template-columns: minmax(0, 1fr); grid-template-rows: none; }
  .realm { display: contents; }
  .realm figcaption { order: 1; }
}
