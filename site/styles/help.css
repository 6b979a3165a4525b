/* The rules, in their dialog. */

.page .help { display: grid; gap: 12px; width: min(800px, 100% - 24px); max-width: none; padding-bottom: 0; }
.help > * { margin: 0; color: inherit; }
.help h2 { outline: none; color: var(--gold); font-size: 1.6rem; }
.help ul { display: grid; gap: 8px; padding: 0; }
.help li { display: grid; grid-template-columns: auto 1fr; align-items: center; gap: 12px; margin: 0; }
.help button { color: #2a1b05; }

/* The rules scroll behind this, so that it's always in sight. */
.way-out { position: sticky; bottom: 0; padding-block: 10px; border-top: 1px solid var(--edge); background: inherit; text-align: end; }
