.charts { display: grid; grid-template-columns: repeat(auto-fit, minmax(min(20rem, 100%), 1fr)); gap: 1rem 1.5rem; margin-top: 0.4rem }

.chosen { fill: var(--series); stroke: var(--panel); stroke-width: 1.5 }
.other { fill: var(--muted-foreground); opacity: 0.4 }
.other:hover { opacity: 1 }
.today { stroke: var(--muted-foreground); stroke-dasharray: 3 4 }
polyline { fill: none; stroke: var(--series); stroke-width: 2.5; stroke-linejoin: round }
