.compass { display: block; width: 100%; cursor: grab; touch-action: none; user-select: none }
.compass:active { cursor: grabbing }

.land { fill: var(--sand) }
.road { fill: var(--asphalt) }
.lane-line { stroke: #fff; stroke-width: 0.8; stroke-dasharray: 4 4 }
.sidewalk { fill: var(--shaded-paving) }
.trees { stroke: #6f9a3e; stroke-width: 8; stroke-linecap: round; stroke-dasharray: 0 10.66 }

polyline { fill: none; stroke-linecap: round }
.sun-path { stroke: #8a5a00; stroke-width: 0.9; stroke-dasharray: 1 2.2 }
.chosen-path { stroke: #e08a00; stroke-width: 3.5 }
.sun { fill: #ffd84d; stroke: #8a5a00; stroke-width: 0.8 }
text { fill: var(--muted-foreground); font-size: 9px; font-weight: 700; text-anchor: middle }
