.segmented { grid-column: span 2; display: grid; grid-auto-flow: column; width: 100% }
.segmented.many { grid-auto-flow: row; grid-template-columns: repeat(3, 1fr) }
.segmented button { padding-inline: 2px; text-transform: capitalize }

/* In a grid, the look would put a switch under its label. */
label.control { display: flex }
label.control > span { width: 5.75rem }
