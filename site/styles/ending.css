.ending { display: grid; justify-items: center; gap: 20px; }
.ending .scene { gap: 2px; }
.ending .screen-title { color: var(--gold); font-size: clamp(1.8rem, 5vw, 2.8rem); }
.ending .setting { font-size: 1.12rem; }
.verdict { flex-basis: 100%; font-size: 1.1rem; letter-spacing: 0.08em; text-transform: uppercase; }
.verdict:not(.hers) { color: var(--good); }

.cabinet { display: grid; grid-template-columns: repeat(6, 1fr); gap: 22px; width: 100%; max-width: 1120px; margin: 0; padding: 0; }
.cabinet li { display: grid; justify-items: center; gap: 10px; margin: 0; text-align: center; }
.cabinet .cameo { width: 84%; }
.ending .figures { flex-wrap: wrap; column-gap: 44px; }
.total dd { color: var(--gold); }

@media (max-width: 860px) {
  .cabinet { grid-template-columns: repeat(3, 1fr); gap: 14px; font-size: 0.85rem; }
  .ending .figures { column-gap: 18px; }
  .verdict { font-size: 0.9rem; letter-spacing: 0.03em; }
}
