.sheet.rules { display: grid; grid-template-columns: repeat(auto-fill, minmax(min(22rem, 100%), 1fr)) }
.list { margin: 0 }
input[type=number] { width: 8rem }

@media (width >= 72rem) { .rules > :global(:last-child) { grid-column: span 2 } }
