.report-tools { display: flex; justify-content: end; gap: 0.5rem; max-width: 60rem; margin: 0 auto 0.75rem }

.report { display: block; max-width: 60rem; margin: 0 auto; font-size: 0.9rem }
.report > header { padding-bottom: 1rem; border-bottom: 3px double var(--input); text-align: center }

h2 { margin: 0.3rem 0; font-size: 2rem }
h3 { margin: 1.75rem 0 0.6rem; font-size: 1.35rem; break-after: avoid }
h4 { margin: 0; font: 700 1.1rem var(--font-heading) }
p { margin: 0.4rem 0 }
section { break-inside: avoid }

.checks { display: grid; grid-template-columns: minmax(auto, 10rem) minmax(55%, 1fr); gap: 0.3rem 1rem; margin: 0 }
dt { font-weight: 700 }
dd { grid-column: 2; margin: 0 }

.own-rules { margin: 0.4rem 0 }

.appointments { margin-bottom: 1.5rem }

hgroup {
  display: flex;
  flex-flow: row wrap;
  align-items: baseline;
  justify-content: space-between;
  column-gap: 1rem;
  border-bottom: 1px solid var(--input);
}

.names { columns: 11.5rem; margin: 0.6rem 0; padding: 0; list-style: none }
.names li { margin: 0; padding: 0.1rem 0; break-inside: avoid }
.no-vote { font-style: italic }

/* The tables are set tight, so that all their columns fit on a sheet of paper. */
.report :global(:is(th, td)) { height: auto; padding-block: 0.25rem; font-size: 0.82rem }

.report :global(.share-table td:last-child *) { white-space: nowrap }

/* A table is squeezed to the sheet, so its results stay in view. On a narrower screen it's cards. */
@media print, (width > 48rem) {
  .report :global(.share-table table) { table-layout: auto; min-width: 0 !important }
  .report :global(.share-table :is(th, td):not(:first-child)) { padding-inline: 0.375rem }
  .report :global(.share-table td:first-child) { min-width: 6rem }
  .report :global(.share-table :is(th, td):last-child) { min-width: 6.5rem; padding-inline-start: 1rem }
}

footer { display: flex; gap: 3rem; margin-top: 4rem; break-inside: avoid }
footer span { flex: 1; border-top: 1px solid var(--input); color: var(--muted-foreground) }

@media screen {
  .report {
    padding: clamp(1rem, 5vw, 3rem);
    border: 1px solid var(--border);
    background: var(--card);
    box-shadow: 0 2px 12px rgb(60 45 20 / 0.1);
  }
}

@media print {
  .report-tools { display: none }

  /* On a screen a table's frame overhangs the text, but paper has no room beside it. */
  .report :global(:is(.share-table, .allotment-table)) { margin-inline: 0; padding-inline: 0 }
}
