ul { display: grid; gap: 0.4rem; max-height: 14rem; margin: 0; padding: 0; overflow-y: auto }

li {
  margin: 0;
  padding-left: 0.6rem;
  border-left: 2px solid var(--destructive);
  list-style: none;
}

.early { max-width: 42rem; margin: 0.75rem auto 0 }
