section {
  container-type: inline-size;
  position: relative;
  display: grid;
  grid-template: auto minmax(0, 1fr) / minmax(0, 1fr);
  height: 100%;
}

#board {
  position: relative;
  outline: none;
  /* Unlike hidden, this keeps the browser from scrolling to a box that gets the focus. */
  overflow: clip;
  background-color: var(--sidebar);
  background-image: radial-gradient(circle, #ffffff1c 1px, transparent 1.3px);
  cursor: grab;
  touch-action: none;
  user-select: none;
}

.world { position: absolute; transform-origin: 0 0 }
.wires { position: absolute; width: 1px; max-width: none; height: 1px; overflow: visible; pointer-events: none }

.gray { --wire: var(--gray-wire) }
.color { --wire: var(--color-wire) }
.seamed { --wire: var(--seam) }
.loose { --wire: white }

.wire { fill: none; stroke: var(--wire); stroke-width: 2; stroke-linecap: round }
.wire.color { stroke-width: 3.5 }
.wire.seamed { stroke-dasharray: 5 8 }
.wire.unused:not(.lit) { opacity: 0.25 }
.wire.lit { stroke: white; stroke-width: 5; filter: drop-shadow(0 0 4px var(--wire)) }
#board.on-wire { cursor: pointer }

.legend {
  position: absolute;
  bottom: 12px;
  left: 16px;
  display: flex;
  gap: 16px;
  margin: 0;
  padding: 0;
  color: var(--muted-foreground);
  font-size: 12px;
  pointer-events: none;
}

.legend li { display: flex; align-items: center; gap: 6px; margin: 0 }
.legend li::before { content: ""; width: 20px; border-top: 2px solid var(--wire) }
.legend .color::before { border-top-width: 4px }
.legend .seamed::before { border-top-style: dashed }

.zoom {
  position: absolute;
  right: 10px;
  bottom: 10px;
  display: flex;
  border: 1px solid var(--border);
  border-radius: 8px;
  background: var(--card);
}

.effort { align-self: center; padding: 0 10px; color: var(--muted-foreground); font-size: 12px }

@container (max-width: 640px) {
  .legend, .effort { display: none }
}
