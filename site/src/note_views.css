.note { padding-inline-start: .75rem; border-inline-start: 3px solid var(--recorder) }

/* Each name has to sit closer to its own note than to the next. */
.note p { margin: 0 }
.note + .note { margin-top: .5rem }
