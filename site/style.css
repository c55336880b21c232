@import "stet/look";

/* The page is always dark and neutral, so that a texture's own colors can be judged. */
@palette { color: #f2b544; gray: neutral }

:root {
  color-scheme: dark;
  --font-size: 14px;
  --spacing: 3.5px;
  --gray-wire: #a9adb5;
  --color-wire: #f2b544;
  --seam: #ff6b6b;
  --healed: #8fb8e8;
}

/* A row of settings has a name, a control and a number. */
.control {
  display: grid;
  grid-template-columns: 5.75rem minmax(0, 1fr) 3.5rem;
  align-items: center;
  gap: 8px;
  min-height: 28px;
}

.control > span { color: var(--muted-foreground); font-weight: normal }
.control input[type="range"] { width: 100%; min-width: 0 }
.control input:not([type]) { width: 100%; min-height: 26px; padding: 0 6px; text-align: right }

/* A healed tile is no cause for alarm, so its tone is cooler than the look's warning. */
.alert.healed { background: color-mix(in srgb, var(--healed) 14%, transparent); color: var(--healed) }

/* A question may quote a texture's name, which can be one long word. */
dialog.confirm { overflow-wrap: anywhere }

/* Notices appear over the board, and leave the settings clear. */
.toasts { --toasts-inset: auto auto 3rem 1rem }
