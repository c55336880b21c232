.shelves {
  display: flex;
  overflow-x: auto;
  padding: 4px 0;
  border-bottom: 1px solid var(--border);
  background: var(--card);
  scrollbar-width: thin;
}

.shelf { display: flex; flex: 1 0 auto; padding: 0 5px }
.shelf + .shelf { border-left: 1px solid var(--border) }

button {
  flex: 1 0 auto;
  flex-direction: column;
  gap: 3px;
  height: auto;
  padding: 6px 5px 4px;
  font-size: 11.5px;
}

button :global(svg) { width: 19px; height: 19px }
.patterns :global(svg) { color: #7cc4ff }
.filters :global(svg) { color: #c9a7ff }
.colors :global(svg) { color: var(--color-wire) }
