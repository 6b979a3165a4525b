/* Small pieces that several screens share. */

/* A screen's heading, and the sentence under it. */
.scene { display: flex; flex-wrap: wrap; align-items: center; justify-content: center; gap: 6px 12px; text-align: center; }
.setting { flex-basis: 100%; font-size: 1.25rem; }

/* A row of numbers, each under its name. */
.figures { display: flex; justify-content: center; gap: 12px 28px; text-align: center; }
.figures dd { font-size: 2.1rem; font-weight: 700; line-height: 1.15; }

/* The badge for what a meeting is about. */
.purpose {
  display: grid;
  place-items: center;
  width: 38px;
  aspect-ratio: 1;
  border-radius: 50%;
  background: #4b5f50;
  color: #fff;
}

.purpose svg { width: 58%; height: 58%; }
.purpose.overhear { background: #34639c; }
.purpose.command { background: #a96d08; }
.purpose.dispute { background: #b3223c; }
.purpose.arrest { background: var(--forger); }

@media (max-width: 860px) {
  .setting { font-size: 1.08rem; }
  .figures dd { font-size: 1.6rem; }
}
