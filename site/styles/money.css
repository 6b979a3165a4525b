/* The money, wherever it's shown: a town's till, the row of issues, and the queen's chest. */

.till .backing { fill: #2f2110; }
.till .arc { fill: none; stroke: var(--alloy); stroke-width: 52; }

.issues { display: grid; grid-template-columns: repeat(7, 1fr); gap: 6px; margin: 0; padding: 0; }
.issues li { display: grid; margin: 0; color: var(--faded); line-height: 1.2; text-align: center; }
.issues small { margin-top: 4px; font-size: 0.78rem; }
.issues strong { font-weight: 400; }

/* A penny that she would be known by. */
.passes > .penny { box-shadow: 0 0 0 2px var(--good), 0 0 10px var(--good); }
.passes > strong { color: var(--good); font-weight: 700; }

.chest { display: grid; grid-template-columns: 38px 1fr; align-items: center; gap: 8px 12px; outline: none; line-height: 1.25; }
.chest p { font-size: 0.92rem; }
.chest > svg:not(.penny) { width: 28px; height: 28px; justify-self: center; color: var(--faded); }
.chest button { grid-column: 1 / -1; border-color: var(--gold); color: var(--gold); }
