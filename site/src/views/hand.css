.dragged {
  position: fixed;
  z-index: 10;
  display: grid;
  gap: 0.3rem;
  width: max-content;
  max-width: 16rem;
  margin: 0.7rem;
  padding: 0.45rem 0.6rem;
  border: 1px solid var(--border);
  border-radius: 8px;
  background: var(--popover);
  box-shadow: 0 8px 24px rgb(0 0 0 / 0.2);
  font-size: 0.85rem;
  pointer-events: none;
}
