.bars { display: grid; gap: 0.4rem }

/* The list stops short of Save, since a click that's meant for that would pick a committee. */
.bars :global(.multi-select:has(.chip) input) { flex-basis: 100% }
.bars :global([role=listbox]) { min-width: 0; width: calc(var(--anchor-width) - 5rem) }
