/* The names scroll by themselves, so that the overall counts stay in view. */
.roster { display: grid; grid-template-rows: auto minmax(16rem, 1fr); gap: 0.75rem; font-size: 0.8rem }
#roll { overflow-y: auto; scrollbar-width: thin }
.roster hgroup p { font-size: 0.75rem; line-height: 1.3 }

.parties { display: grid; grid-template-columns: repeat(auto-fill, minmax(9.5rem, 1fr)); gap: 0.6rem 1rem }
.parties > div { padding-top: 0.6rem; border-top: 1px solid var(--border) }

h3 { overflow-wrap: anywhere }
ul { margin: 0.2rem -0.35rem 0; padding: 0; list-style: none }
li { margin: 0 }

.entry {
  display: flex;
  align-items: center;
  justify-content: space-between;
  gap: 0.4rem;
  width: 100%;
  min-height: 1.5rem;
  padding: 0 0.35rem;
  border-radius: 6px;
  font-size: inherit;
  overflow-wrap: anywhere;
  cursor: grab;
}

.entry:hover { background: color-mix(in srgb, var(--party) 13%, var(--card)) }
.entry[aria-pressed=true] { background: var(--party); color: var(--card) }
.entry[aria-pressed=true] .dots { color: inherit }
.dots { color: var(--party); font-size: 0.75rem; letter-spacing: 0.08em }
