.toolbar { display: flex; flex-wrap: wrap; align-items: center; gap: .75rem 1.5rem }
.toolbar > :first-child { flex: 1 1 20rem; display: grid; gap: .35rem }
.weeks strong { min-width: 8.5rem; text-align: center }
