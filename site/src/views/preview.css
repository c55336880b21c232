section {
  display: grid;
  gap: 10px;
  padding: 12px 16px 14px;
}

header { display: flex; align-items: center; gap: 4px }
h2 { flex: 1; margin: 0; font-size: 0.95rem }

.grid {
  position: relative;
  width: clamp(140px, 100dvh - 490px, 100%);
  aspect-ratio: 1;
  justify-self: center;
  overflow: hidden;
  border-radius: 8px;
  background: var(--muted);
}

.edges { position: absolute; inset: 0; width: 100%; height: 100%; filter: drop-shadow(0 0 1px black) }

.edges path {
  stroke: white;
  stroke-dasharray: 5 5;
  vector-effect: non-scaling-stroke;
}

/* Every verdict is as tall as the others, so that a slider doesn't move while it's being dragged. */
.alert {
  display: grid;
  grid-template: minmax(2lh, auto) minmax(2lh, auto) / 1fr auto;
  align-items: center;
  gap: 0 8px;
  padding: 6px 10px;
  font-size: 13px;
}

.alert p { grid-column: span 2; align-self: start; color: var(--foreground) }
.remedies { display: flex; gap: 4px }

@media (max-width: 760px) {
  section { grid-template-columns: 132px minmax(0, 1fr); gap: 6px 10px; padding: 6px 16px 10px }
  header { grid-column: span 2 }
  .grid { width: 100% }
  .alert { grid-template: auto 1fr / 1fr; min-height: 132px; font-size: 12px }
  .alert p { grid-column: auto }
  .remedies { order: 1 }
}
