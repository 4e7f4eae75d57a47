.committee {
  display: flex;
  flex-direction: column;
  padding: 0.85rem 0.85rem 0.6rem;
  border: 1px solid var(--border);
  border-radius: var(--panel-radius);
  background: var(--card);
  box-shadow: var(--panel-shadow);
}

.aimed-at { outline: 2px solid var(--ring) }

header {
  display: grid;
  grid-template-columns: minmax(0, 1fr) auto auto;
  align-items: center;
  gap: 0.1rem 0.5rem;
  padding-bottom: 0.55rem;
}

h3 { margin: 0; font-size: 1.2rem; overflow-wrap: anywhere }
header p { grid-column: 1 / -1; margin: 0; font-size: 0.8rem; color: var(--muted-foreground) }

.party-row {
  display: grid;
  grid-template-columns: 5.6rem minmax(0, 1fr);
  align-items: baseline;
  gap: 0.25rem;
  padding: 0.35rem 0;
  border-top: 1px solid var(--border);
  font-size: 0.78rem;
}

.count { display: flex; align-items: baseline; gap: 0.35rem }

ul { display: flex; flex-wrap: wrap; gap: 0.2rem; margin: 0; padding: 0; list-style: none }
li { max-width: 100%; margin: 0 }

.vacancy {
  height: auto;
  white-space: normal;
  margin: 0.3rem 0 0.2rem;
  border: 1px dashed var(--input);
  background: none;
  box-shadow: none;
  color: var(--primary-text);
}
