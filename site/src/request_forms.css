footer > small { align-self: center; margin-inline-end: auto }
form { max-width: none }
