header {
  display: flex;
  flex-wrap: wrap;
  align-items: center;
  gap: 8px;
  padding: 8px 14px;
  border-bottom: 1px solid var(--border);
  background: var(--card);
}

h1 {
  display: flex;
  align-items: center;
  gap: 8px;
  margin: 0 12px 0 0;
  font-size: 1rem;
}

h1 :global(svg) { color: var(--color-wire) }

.group { display: flex; align-items: center; gap: 2px }
.seed { display: flex; align-items: center; gap: 8px; color: var(--muted-foreground) }
.seed input { width: 5.25rem }
.files { display: flex; gap: 8px; margin-left: auto }
