.summary {
  display: grid;
  grid-template-columns: repeat(6, 1fr);
  gap: 1px;
  margin: 0;
  overflow: hidden;
  border: 1px solid var(--border);
  border-radius: var(--panel-radius);
  background: var(--border);
  box-shadow: var(--panel-shadow);
}

div { padding: 0.55rem 0.85rem; background: var(--card) }
dt { font-size: 0.75rem; font-weight: 400; color: var(--muted-foreground) }

dd {
  display: flex;
  align-items: center;
  gap: 0.35rem;
  margin: 0;
  font: 700 1.2rem / 1.3 var(--font-heading);
}

.passing dd { color: var(--success) }
.failing { background: var(--destructive-soft) }
.failing dd { color: var(--destructive) }

@media (width < 62rem) { .summary { grid-template-columns: repeat(3, 1fr) } }
@media (width < 34rem) { .summary { grid-template-columns: repeat(2, 1fr) } }

/* With a seventh figure, the last takes the rest of its row. */
@media (width >= 62rem) { .allotted { grid-template-columns: repeat(7, 1fr) } }
@media (width < 62rem) { .allotted > :global(:last-child) { grid-column: 1 / -1 } }
