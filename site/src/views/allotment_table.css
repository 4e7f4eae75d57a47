.figure { display: grid; grid-template-columns: auto 1fr; align-items: center; column-gap: 0.6rem; padding-block: 0.25rem }
.figure b { grid-row: span 2; min-width: 1.2em; font: 700 1.25rem var(--font-heading); white-space: nowrap }
.figure small { color: var(--muted-foreground); font-size: 0.75rem; line-height: 1.3; text-align: start }
.out b, .out small:last-child { color: var(--destructive); font-weight: 700 }
.total { font-weight: 700 }
