.example-note { margin: 0; color: var(--muted-foreground); font-size: 0.85rem }
.example-note button { font-size: inherit }
.first-steps { max-width: 42rem; margin: 2rem auto }

@media (width < 62rem) { .example-note { order: 1; flex-basis: 100% } }
