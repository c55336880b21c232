.box {
  --edge: #ffffff24;
  position: absolute;
  border-radius: 9px;
  background: var(--secondary);
  box-shadow: 0 0 0 1px var(--edge), 0 6px 18px #0008;
  font-size: 12.5px;
}

.box.final { --edge: var(--color-wire); background: var(--selected) }
.box.culprit { --edge: var(--seam); background: var(--destructive-soft) }
.box[aria-current="true"] { z-index: 1; outline: 2px solid white; outline-offset: 2px }

header { display: flex; align-items: center; justify-content: space-between; padding: 0 7px 0 10px }
.name { font-weight: 600; white-space: nowrap }
.mark { display: flex; color: var(--success) }
.mark.healed { color: var(--healed) }
.mark.seamed { color: var(--seam) }

.thumbnail { aspect-ratio: 1; overflow: hidden; border-radius: 0 0 9px 9px; background: var(--muted) }

.bypassed .name, .bypassed .thumbnail { opacity: 0.45 }

.tag {
  position: absolute;
  top: 31px;
  left: 50%;
  padding: 0 8px;
  border-radius: 9px;
  background: #000d;
  color: white;
  font-weight: 600;
  line-height: 17px;
  translate: -50%;
}

/* A socket is larger than it looks, so that it's easy to grab. */
.socket { position: absolute; width: 32px; height: 32px; translate: -50% -50%; cursor: crosshair }
.inlet { left: 0 }
.outlet { left: 100% }

/* The two media differ in shape as well as in color. */
.socket::before {
  content: "";
  position: absolute;
  inset: 9.5px;
  border-radius: 50%;
  background: var(--gray-wire);
  box-shadow: 0 0 0 2.5px var(--sidebar);
  transition: scale 0.12s;
}

.socket.color::before {
  border-radius: 2px;
  background: conic-gradient(#ff6b6b, #f2b544, #5fd38d, #54a9ff, #c77dff, #ff6b6b);
  rotate: 45deg;
}

.socket:hover::before { scale: 1.3 }

.socket.unwired::after {
  content: "";
  position: absolute;
  inset: 12.5px;
  border-radius: 50%;
  background: var(--sidebar);
}

.socket span {
  position: absolute;
  top: 7px;
  left: 28px;
  padding: 0 6px;
  border-radius: 9px;
  background: #000b;
  color: white;
  font-size: 11px;
  line-height: 18px;
  opacity: 0;
  pointer-events: none;
  transition: opacity 0.12s;
}

.box:hover .socket span, .socket.unwired span { opacity: 1 }

/* While a wire is dragged, the sockets that would take it stand out. */
.socket.willing::before { box-shadow: 0 0 0 2px var(--sidebar), 0 0 0 4px white; scale: 1.15 }
.socket.willing span { opacity: 1 }
.wiring .socket:not(.willing)::before { filter: brightness(0.4) }

/* A box glows for a moment whenever it's redrawn. */
.flash {
  position: absolute;
  inset: 0;
  border-radius: inherit;
  box-shadow: 0 0 16px 3px #7cc4ff;
  opacity: 0;
  pointer-events: none;
}

@media (prefers-reduced-motion: no-preference) {
  .flash { animation: fade 0.7s ease-out }
}

@keyframes fade { from { opacity: 0.6 } }
