/* The buttons stay in view while a long list scrolls behind them. */
.answers { position: sticky; bottom: -1.5rem; z-index: 5; margin: 0 -1rem -1.5rem; padding: 1rem; border-top: 1px solid var(--border); background: var(--popover) }
