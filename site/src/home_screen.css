.home { display: grid; grid-template-columns: repeat(auto-fit, minmax(min(22rem, 100%), 1fr)); gap: 2rem 3rem; align-items: start }
li { flex-wrap: wrap }
li > div { flex: 1 1 12rem }
li > .row { margin-inline-start: auto }
.briefings { display: grid; gap: 1rem }

/* Someone on a phone may be on their way, so the directions come first. */
@media (max-width: 52rem) {
  .home { grid-template-columns: minmax(0, 1fr) }
  .home > :nth-child(2) { order: -1 }
}
