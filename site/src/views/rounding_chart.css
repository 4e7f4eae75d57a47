.charts {
  display: grid;
  grid-template-columns: repeat(auto-fit, minmax(min(16.5rem, 100%), 1fr));
  gap: 1.25rem 1.75rem;
}

.chart { display: block; margin: 0; font-size: 0.8rem }
figcaption { display: grid; gap: 0.15rem; margin: 0 0 0.5rem; color: var(--foreground); font-size: 0.9rem }
figcaption small { color: var(--muted-foreground); font-size: 0.75rem }

.step { display: grid; grid-template-columns: 5.2rem minmax(0, 1fr) 3.3rem; align-items: center }
.step > span:first-child { padding-block: 0.1rem; line-height: 1.15; overflow-wrap: anywhere }
.amount { font-size: 0.875rem; text-align: end }
.total { border-top: 1px solid var(--input); font-weight: 700 }

.track { print-color-adjust: exact; position: relative; align-self: stretch; min-height: 1.55rem }

.band {
  position: absolute;
  inset-block: 0;
  border-inline: 1px dashed var(--input);
  background: linear-gradient(var(--input) 0 0) center / 1px 100% no-repeat, var(--desk);
}

.bar { position: absolute; inset-block: calc(50% - 0.475rem); min-width: 2px; border-radius: 2px; background: var(--party) }
.bar.loss { background: color-mix(in srgb, var(--party) 25%, var(--card)); box-shadow: inset 0 0 0 1px var(--party) }

.axis { position: relative; grid-column: 2; height: 1.1rem; color: var(--muted-foreground); font-size: 0.7rem }
.axis span { position: absolute; translate: -50% }
