.note { padding-inline-start: .75rem; border-inline-start: 3px solid var(--recorder) }
