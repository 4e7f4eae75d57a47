.picker { width: min(44rem, 100vw - 1.5rem); max-width: none; margin-top: 8vh }
.picker :global(input) { width: 100% }
.picker :global([role=listbox]) { max-height: 58vh; overflow-y: auto }
.picker :global([role=option]) { flex: none; padding-block: 0.35rem }

.candidate { display: flex; flex: 1; flex-wrap: wrap; align-items: center; gap: 0.2rem 0.6rem }
.candidate small { color: var(--muted-foreground) }
.candidate .notes { flex: 1 1 14rem; justify-content: end }

.notes { display: flex; flex-wrap: wrap; gap: 0.2rem }
.notes .badge { height: auto; white-space: normal }
