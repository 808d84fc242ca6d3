.steps { display: grid; grid-template-columns: repeat(auto-fit, minmax(9rem, 1fr)); gap: .5rem; padding: 0 }
.steps li { display: grid; align-content: start; margin: 0; padding: .7rem .9rem; border: 1px dashed var(--input); border-radius: var(--radius); color: var(--muted-foreground) }
.steps .reached { border: 1px solid transparent; background: var(--stage); color: var(--foreground) }
.steps [aria-current] { border-color: var(--foreground) }
.steps small { color: inherit }

.actions { display: flex; flex-flow: row wrap; align-items: end; gap: .5rem }
.actions button { align-self: end }
