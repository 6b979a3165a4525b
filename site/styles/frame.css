/* The table that the game is laid out on, and what every screen has. */

.page {
  min-height: 100dvh;
  background: radial-gradient(ellipse at 50% 30%, #234433, var(--baize) 80%);
  color: var(--cream);
  font-variant-numeric: lining-nums;
}

.page > main { max-width: 1280px; margin: 0 auto; padding: 20px 28px 28px; animation: appear 0.35s; }
.page :is(figure, dl, dd, p, h2, h3) { margin: 0; }
.page > [role="alert"] { padding: 10px 14px 0; text-align: center; }
.page > .unsaved { padding-block: 6px; border-bottom: 1px solid var(--bad); background: #5a1a22; line-height: 1.3; }

.top-bar {
  display: flex;
  flex-wrap: wrap;
  align-items: center;
  gap: 6px 28px;
  padding: 8px 28px;
  border-bottom: 1px solid var(--edge);
  background: var(--panel);
}

.top-bar h1 { flex: 1; margin: 0; color: var(--gold); font-size: 1.25rem; white-space: nowrap; }
.top-bar .menu { display: flex; }
.top-bar dl { display: flex; gap: 26px; }
.top-bar dl div { display: flex; align-items: baseline; gap: 7px; }
.top-bar dd { font-size: 1.2rem; font-weight: 700; white-space: nowrap; }

dt { color: var(--faded); font-size: 0.78rem; font-weight: 400; letter-spacing: 0.08em; text-transform: uppercase; }

.screen-title { outline: none; font-size: 1.9rem; line-height: 1.15; }
.speech { font-size: 1.1rem; font-style: italic; }
.hint, figcaption { color: var(--faded); font-size: 0.92rem; }
.hers { color: var(--bad); }
.panel { padding: 16px 18px; border: 1px solid var(--edge); border-radius: 10px; background: var(--panel); }
.page dialog { border: 1px solid var(--edge); background: #172c23; color: var(--cream); }

.page main button.primary {
  min-height: 48px;
  padding-inline: 28px;
  background: linear-gradient(#f0cb6c, #cf9c35);
  color: #2a1b05;
  font-size: 1.15rem;
  font-weight: 700;
}

.page main button.primary:hover { filter: brightness(1.08); }

@keyframes appear { from { opacity: 0; } }

@media (max-width: 860px) {
  .page > main { padding: 14px 14px 28px; }
  .top-bar { gap: 2px 8px; padding: 6px 14px; }
  .top-bar h1 { font-size: 1.05rem; }
  .top-bar dl { order: 1; width: 100%; justify-content: space-between; gap: 8px; }
  .top-bar dl div { display: block; text-align: center; line-height: 1.2; }
  .screen-title { font-size: 1.45rem; }
}

@media (prefers-reduced-motion: reduce) {
  .page * { animation: none !important; transition: none !important; }
}
