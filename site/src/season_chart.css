.chart {
  --row: 1.1rem;
  --band: 1.4rem;
  display: grid;
  grid-template-columns: auto minmax(0, 1fr);
  gap: .5rem;
  font-size: .72rem;
}

.hours { display: grid; grid-auto-rows: var(--row); gap: 1px; padding-top: calc(var(--band) + 4px); color: var(--muted-foreground); line-height: 1 }
.plot { padding: 0 2px 1.5rem; overflow: hidden }

.band { display: flex; margin-bottom: 4px; line-height: var(--band) }
.band span { flex-basis: 0; overflow: hidden; text-indent: .4rem; text-overflow: ellipsis; white-space: nowrap; font-weight: 600 }

.days { display: flex; gap: 1px }
.day { position: relative; display: grid; flex: 1; grid-auto-rows: var(--row); gap: 1px; color: var(--muted-foreground); text-decoration: none }
.day:hover, .today { z-index: 1; outline: 2px solid var(--foreground) }
.day small { position: absolute; top: 100%; padding: .3rem 0 0 .2rem; border-inline-start: 1px solid var(--input); font-size: inherit; white-space: nowrap }
.day:nth-last-child(-n + 4) small { inset-inline-end: 100%; padding-inline: 0 .2rem; border-inline: 0; border-inline-end: 1px solid var(--input) }
.day:not(.today):nth-last-child(-n + 4) small { display: none }
.today small { border-color: var(--foreground); color: var(--foreground); font-weight: 700 }

/* Where the days are narrow, only a date in each month is labelled. */
.long .minor { display: none }
@media (max-width: 60rem) {
  .days { gap: 0 }
  .minor, .day:not(.today):nth-last-child(-n + 15) small { display: none }
}

.period, .swatch {
  --guarded: light-dark(#6fa784, #4c8a67);
  --unguarded: light-dark(#f7cf8f, #dfae62);
  print-color-adjust: exact;
}
.cover-warden { background: light-dark(#24543c, #25573f) }
.cover-no_warden { background: var(--guarded) }
.cover-partly { background: repeating-linear-gradient(135deg, var(--guarded) 0 3px, var(--unguarded) 3px 6px) }
.cover-unguarded { background: var(--unguarded) }
