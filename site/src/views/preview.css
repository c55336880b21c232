section {
  display: grid;
  gap: 10px;
  padding: 12px 16px 14px;
}

header { display: flex; align-items: center; gap: 4px }
h2 { flex: 1; margin: 0; font-size: 0.95rem }

.grid {
  position: relative;
  width: min(100%, 42dvh);
  aspect-ratio: 1;
  justify-self: center;
  overflow: hidden;
  border-radius: 8px;
  background: var(--muted);
}

.edges { position: absolute; inset: 0; width: 100%; height: 100%; filter: drop-shadow(0 0 1px black) }

.edges path {
  stroke: white;
  stroke-dasharray: 5 5;
  vector-effect: non-scaling-stroke;
}

.blame { display: grid; gap: 6px }
.blame p { color: var(--foreground) }
