.choices { display: grid; grid-template-columns: 128px minmax(0, 1fr); gap: 8px 16px }
.tile { grid-row: span 2; aspect-ratio: 1; overflow: hidden; border-radius: 8px }
