form, .appeals { max-width: 30rem }
.appeals { display: grid; gap: .35rem }
