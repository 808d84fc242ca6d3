/* A reason has to be read in full, even on a phone. */
.list small { white-space: normal }
/* Rows with a button line up with those that have none. */
.list > li { align-items: center; gap: .75rem }
