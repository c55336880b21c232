.studio {
  display: grid;
  grid-template: auto minmax(0, 1fr) / minmax(0, 1fr);
  height: 100dvh;
}

/* The settings scroll by themselves, so that the preview stays in sight. */
.side {
  display: grid;
  grid-template: auto minmax(140px, 1fr) / minmax(0, 1fr);
  height: 100%;
  overflow-y: auto;
  background: var(--card);
}
