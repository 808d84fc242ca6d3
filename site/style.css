@import "stet/look";

@palette { color: #24543c; gray: warm }

:root {
  --radius: 5px;
  --font-heading: "Iowan Old Style", Charter, "Palatino Linotype", Georgia, serif;
  --warden: light-dark(#24543c, #7cc59d);
  --recorder: light-dark(#a9cdb6, #35604a);
  --mine: light-dark(#e3f1e7, #1c3227);
  --vacant: light-dark(#fdf4de, #342b15);
}

.sign-in hgroup svg { width: 2.5rem; height: 2.5rem; color: var(--primary-text) }
.sign-in { width: 100%; max-width: 24rem; margin-inline: auto }
main > .sign-in { margin-top: 10vh }
.signed-out { visibility: hidden }
.sign-in-again { width: 26rem; border: 0; background: none; box-shadow: none }
.sign-in-again[open] { display: grid; gap: 1rem }
.sign-in-again > .row { order: -1 }
.sign-in-again::backdrop { background: var(--background) }

.duty {
  display: inline-grid;
  flex: none;
  place-items: center;
  width: 1.1rem;
  height: 1.1rem;
  border-radius: 3px;
  font: 700 .66rem/1 var(--font-sans);
}
.duty-warden { background: var(--warden); color: var(--background) }
.duty-recorder { background: var(--recorder); color: var(--foreground) }
.duty-learner { border: 1px solid var(--muted-foreground); color: var(--foreground) }
.duty-warden::before { content: "W" }
.duty-recorder::before { content: "R" }
.duty-learner::before { content: "L" }

.stage { background: var(--stage); color: var(--foreground) }
.stage-courtship { --stage: light-dark(#e8e1f1, #43385a) }
.stage-eggs { --stage: light-dark(#d5e9f0, #25485a) }
.stage-chicks { --stage: light-dark(#f6dede, #5c3434) }
.stage-fledged { --stage: light-dark(#dcebd3, #314e2a) }

.key { display: flex; flex-wrap: wrap; gap: .4rem 1.25rem; padding: 0; font-size: .8125rem; color: var(--muted-foreground) }
.key li { display: flex; align-items: center; gap: .4rem; margin: 0 }
.swatch { width: 1.1rem; height: 1.1rem; border: 1px solid var(--border); border-radius: 3px }
.swatch-mine { background: var(--mine) }
.swatch-vacant { background: var(--vacant) }

dialog.review { width: min(54rem, 100vw - 1.5rem); max-width: none }
dialog.roomy { width: min(40rem, 100vw - 1.5rem); max-width: none }
/* The buttons stay in view while a long list scrolls behind them. */
.answers { position: sticky; bottom: -1.5rem; z-index: 5; margin: 0 -1rem -1.5rem; padding: 1rem; border-top: 1px solid var(--border); background: var(--popover) }

.figures { display: grid; grid-auto-flow: column; grid-auto-columns: 1fr; gap: 1.25rem; padding: .75rem 1rem; border-radius: var(--radius); background: var(--muted) }
.figures > div { display: grid; align-content: space-between }
.figures dt { font-size: .8125rem; color: var(--muted-foreground) }
.figures dd { margin: 0; font-size: 1.25rem; font-weight: 600; white-space: nowrap }

/* On a phone, toasts keep clear of the nav along the bottom. */
@media (max-width: 48rem) { .toasts { --toasts-inset: auto 1rem 4.5rem auto } }

/* Text that someone has typed keeps its line breaks. */
.written { white-space: pre-line; overflow-wrap: anywhere }
