.pair, .caps { display: grid; gap: .75rem }
.pair { grid-template-columns: repeat(2, minmax(0, 1fr)) }
.caps { grid-template-columns: repeat(auto-fit, minmax(7rem, 1fr)) }
