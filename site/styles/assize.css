.assize { display: grid; justify-items: center; gap: 22px; }
.tally b { color: var(--good); font-size: 1.6rem; }
.tally b.hers { color: var(--bad); }

/* Its height is fixed, so that the button stays under the pointer from one witness to the next. */
.testimony { display: grid; align-content: center; gap: 20px; width: 100%; min-height: 370px; }
.summons { display: grid; flex: 0 1 440px; gap: 14px; text-align: center; }
.summons .speech { font-size: 1.35rem; }

.bench { display: grid; grid-template-columns: repeat(9, 1fr); gap: 8px; width: 100%; margin: 0; padding: 0; }

.bench li {
  display: grid;
  margin: 0;
  padding: 6px 2px;
  border: 1px solid var(--edge);
  border-radius: 6px;
  background: var(--panel);
  line-height: 1.25;
  text-align: center;
  transition: background 0.4s;
}

.bench small { font-size: 0.85rem; }
.bench .seat-won { background: #2c6b3f; }
.bench .seat-lost { background: #8f2536; }
.bench .seat-drawn { background: #59604f; }

@media (max-width: 860px) {
  .bench { grid-template-columns: repeat(3, 1fr); gap: 5px; }
  .bench li { padding: 2px; }
  .summons { flex-basis: 100%; order: 1; }
  .summons .speech { font-size: 1.1rem; }
}
