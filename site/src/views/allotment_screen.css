.remarks { display: grid; gap: 0.3rem; max-height: 14rem; margin: 0.4rem 0 0; padding: 0; overflow-y: auto }

.remarks li {
  margin: 0;
  padding-left: 0.6rem;
  border-left: 2px solid var(--warning);
  list-style: none;
  overflow-wrap: anywhere;
}
