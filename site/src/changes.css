.news { border-inline-start: 4px solid var(--warning) }
