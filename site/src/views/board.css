.board {
  display: grid;
  grid-template-columns: minmax(0, 1fr);
  align-items: start;
  gap: 0.75rem;
  margin-top: 0.75rem;
}

.committees {
  display: grid;
  grid-template-columns: repeat(auto-fill, minmax(min(20.5rem, 100%), 1fr));
  gap: 0.75rem;
}

.advice { order: -1; display: grid; gap: 0.75rem; font-size: 0.85rem }
.fill-buttons { display: grid; grid-template-columns: 1fr auto; gap: 0.5rem }

/* On a wide screen the side columns stay in view. On a narrow one, everything is stacked. */
@media screen and (width >= 62rem) {
  .board { grid-template-columns: 13.5rem minmax(0, 1fr) 18rem }
  .board > :global(.roster) { order: -3 }
  .committees { order: -2 }

  .advice, .board > :global(.roster) {
    position: sticky;
    top: 0.75rem;
    max-height: calc(100vh - 1.5rem);
    overflow-y: auto;
    scrollbar-width: thin;
  }
}
