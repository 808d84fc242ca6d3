/* A reason has to be read in full, even on a phone. */
.list small { white-space: normal }
