/* The first screen. */

.welcome { display: grid; align-content: center; justify-items: center; gap: 20px; min-height: 100dvh; text-align: center; }
.welcome h1 { margin: 0; color: var(--gold); font-size: clamp(2rem, 6vw, 3.6rem); }
.pair { display: grid; grid-template-columns: 1fr 220px 1fr; align-items: center; gap: 16px; width: min(100%, 900px); }
.pair figure { display: grid; gap: 12px; }
.pair figcaption { font-size: 1.05rem; }
.pair .gap { display: grid; padding-bottom: 30px; }
.pair .gap:not(.hers) { color: var(--good); }
.pair .gap b { font-size: 1.9rem; }
.premise { max-width: 640px; font-size: 1.2rem; }

@media (max-width: 860px) {
  .pair { grid-template-columns: 1fr 1fr; align-items: start; }
  .pair .gap { grid-area: 2 / 1 / 3 / 3; padding: 0; }
  .pair figcaption { font-size: 0.9rem; }
  .premise { font-size: 1.05rem; }
}
