header {
  display: flex;
  flex-wrap: wrap;
  align-items: center;
  gap: 8px;
  padding: 8px 14px;
  border-bottom: 1px solid var(--border);
  background: var(--card);
}

h1 {
  display: flex;
  align-items: center;
  gap: 8px;
  margin: 0 12px 0 0;
  font-size: 1rem;
}

h1 :global(svg) { color: var(--color-wire) }

.group { display: flex; align-items: center; gap: 2px }
.seed { display: flex; align-items: center; gap: 8px; color: var(--muted-foreground) }
.seed input { width: 5.25rem }
.files { display: flex; gap: 8px; margin-left: auto }

.swatch {
  display: grid;
  place-items: center;
  width: 48px;
  height: 48px;
  margin: 2px 4px 2px 0;
  overflow: hidden;
  border-radius: 6px;
  background: var(--secondary);
}

.earlier { margin-top: 4px; border-top: 1px solid var(--border) }
.earlier p { margin: 8px 8px 4px; font-size: 13px }
.entry { display: grid; grid-template-columns: minmax(0, 1fr) auto }
.entry .label { max-width: 20rem; overflow-wrap: anywhere; white-space: normal }

/* On a phone, the title shares the first row with Open and Save. */
@media (max-width: 760px) {
  header { justify-content: space-between; gap: 6px; padding-inline: 10px }
  h1 { order: -2; margin: 0; font-size: 14px }
  .files { order: -1; gap: 6px }
}
