.board {
  display: grid;
  grid-template-columns: minmax(0, 1fr) 18rem;
  align-items: start;
  gap: 0.75rem;
  margin-top: 0.75rem;
}

.committees {
  display: grid;
  grid-template-columns: repeat(auto-fill, minmax(min(20.5rem, 100%), 1fr));
  gap: 0.75rem;
}

.advice { display: grid; gap: 0.75rem; font-size: 0.85rem }
.fill-buttons { display: grid; grid-template-columns: 1fr auto; gap: 0.5rem }
