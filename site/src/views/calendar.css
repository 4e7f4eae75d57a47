.calendar { overflow-x: auto }
.week { display: grid; grid-auto-columns: minmax(9rem, 1fr); grid-auto-flow: column }

.day {
  display: grid;
  align-content: start;
  gap: 0.3rem;
  min-height: 4rem;
  padding: 0.5rem;
  border-top: 1px solid var(--border);
}

.day + .day { border-left: 1px solid var(--border) }

.sitting {
  display: flex;
  flex-wrap: wrap;
  justify-content: space-between;
  gap: 0 0.5rem;
  padding: 0.2rem 0.5rem;
  border-radius: 6px;
  background: var(--selected);
  font-size: 0.85rem;
}

.sitting small { flex-basis: 100%; color: var(--destructive) }
.clashing { background: var(--destructive-soft) }
