.suggestion { display: grid; gap: 0.45rem; padding-top: 0.6rem; border-top: 1px solid var(--border) }

.handover {
  display: grid;
  grid-template-columns: minmax(0, 1fr) auto minmax(0, 1fr);
  align-items: center;
  gap: 0.25rem;
}

h3 { grid-column: 1 / -1 }

.person {
  display: grid;
  padding: 0.2rem 0.4rem;
  border-radius: 6px;
  background: color-mix(in srgb, var(--party) 13%, var(--card));
  font-size: 0.8rem;
  line-height: 1.25;
  overflow-wrap: anywhere;
}

.person small { color: var(--party); font-size: 0.7rem }

footer { display: flex; align-items: center; justify-content: space-between; gap: 0.5rem }
.effect { color: var(--muted-foreground); font-size: 0.78rem; line-height: 1.3 }
