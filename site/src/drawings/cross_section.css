.cross-section { display: block; width: 100%; background: linear-gradient(#d5e8ec, #fdf1d8 80%); border-radius: 8px }
.earth { fill: var(--sand) }
.building { fill: #e3d3b8 }
.windows { stroke: #d0bd9c; stroke-width: 1.5; stroke-dasharray: 1.1 1.6 }
.road { fill: var(--asphalt) }
.strip { fill: var(--soil) }
.paving { fill: var(--shaded-paving) }
.roots { fill: none; stroke: #7d5a39; stroke-width: 0.1; stroke-linecap: round }

.limit { color: #45505c }
.limit.broken { color: #c21f1f }
.limit path { stroke: currentColor; stroke-width: 1.3; stroke-dasharray: 5 4 }
.limit path.solid { stroke-dasharray: none }
.limit.broken path { stroke-width: 2.5 }
.limit circle { fill: #7fb2e5; stroke: currentColor; stroke-width: 1.5 }
.limit text { fill: currentColor; font-size: 13px; font-weight: 600 }
