.briefing { display: grid; gap: 1rem }
.briefing > div { display: grid; gap: .35rem }
h3 { margin: 0; font: 600 1.125rem var(--font-heading) }
h4 { display: flex; align-items: center; gap: .4rem; margin: 0; font-size: .8125rem }
