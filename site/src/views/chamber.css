.chamber { align-self: center; width: min(24rem, 100%); height: auto }
circle { fill: var(--party) }
text { fill: var(--muted-foreground); font-size: 7px; text-anchor: middle }
.total { fill: var(--foreground); font: 700 22px var(--font-heading) }
