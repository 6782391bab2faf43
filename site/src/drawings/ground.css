.sand { fill: var(--sand) }
.plots { fill: #dcc8a3 }
.wall-line { stroke: #a68d66; stroke-width: 0.12; stroke-dasharray: 0.5 0.35 }
.road { fill: var(--asphalt) }
.lane-line { stroke: #f7f1e3; stroke-width: 0.16; stroke-dasharray: 2.4 3 }
.strip { fill: var(--soil) }
.curb { stroke: #fbf6ea; stroke-width: 0.25 }
.paving { fill: var(--paving) }
.joints { stroke: #5b421822; stroke-dasharray: 0.05 1.45 }

/* The opacity is on the group, so shadows that overlap are no darker than one. */
.missed-shade { fill: #221c38; opacity: 0.3 }
.counted-shade { fill: var(--shaded-paving) }
.building-shadow { fill: var(--building-shadow); opacity: 0.4 }
.walled { fill: var(--building-shadow) }
