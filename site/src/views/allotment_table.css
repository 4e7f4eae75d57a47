.figure { display: flex; align-items: center; gap: 0.5rem; padding-block: 0.25rem; white-space: normal }
b { flex: none; min-width: 1.1em; font: 700 1.25rem var(--font-heading) }
small { display: block; color: var(--muted-foreground); font-size: 0.75rem; line-height: 1.3 }
small.danger { color: var(--destructive); font-weight: 700 }
.total { font-weight: 700 }

/* With its working, a figure is set tighter, so that four fit across a sheet of paper. */
.worked b { font-size: 1.05rem }
.worked small { font-size: 0.68rem }
