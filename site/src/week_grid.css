.week {
  display: grid;
  grid-template-columns: auto repeat(7, minmax(0, 1fr));
  border: 1px solid var(--border);
  border-radius: var(--radius);
  background: var(--card);
  overflow: hidden;
  font-size: .8125rem;
}

/* A day has a heading and up to eight shifts, which line up across the week. */
.times, .day { display: grid; grid-row: span 9; grid-template: subgrid / minmax(0, 1fr) }
.day { border-inline-start: 1px solid var(--border) }
.day h3 { margin: 0; padding: .55rem .6rem; font: 600 .8125rem var(--font-sans) }
.today h3 { background: var(--primary); color: var(--primary-foreground) }

.times span, .time { color: var(--muted-foreground); font-variant-numeric: tabular-nums }
.times span + span { padding: .5rem .6rem; border-top: 1px solid var(--border) }
.time { display: none }

.cell {
  display: flex;
  align-items: stretch;
  gap: .9rem;
  min-height: 4.25rem;
  padding: .5rem .6rem;
  border-top: 1px solid var(--border);
  border-radius: 0;
  outline-offset: -2px;
  font-size: inherit;
  text-align: start;
}
.cell:hover { box-shadow: inset 0 0 0 2px var(--primary) }
.over { background: var(--muted); color: var(--muted-foreground) }
.vacant { background: var(--vacant) }
.mine { background: var(--mine); box-shadow: inset 3px 0 var(--primary) }

.names { display: flex; flex: 1; flex-direction: column; gap: .2rem; min-width: 0 }
.name { display: flex; align-items: center; gap: .35rem }
.name span { overflow: hidden; text-overflow: ellipsis; white-space: nowrap }
.from, .left-at { margin: -.2rem 0 0 1.45rem }
.verdict { margin-top: auto }
.names small { font-size: .75rem; color: var(--muted-foreground) }
.names .room { color: var(--primary-text); font-weight: 600 }

@media screen and (max-width: 52rem) {
  .week { display: block; font-size: .9375rem }
  .times { display: none }
  .day { display: block; border: 0 }
  .day + .day { border-top: 1px solid var(--border) }
  .time { display: block }
  .cell { width: 100%; min-height: 2.75rem; align-items: baseline }

  /* These only keep the days' rows in line. */
  .blank { display: none }

  /* This week starts at today, to save scrolling past shifts that are over. */
  .day:has(~ .today) { display: none }
}
