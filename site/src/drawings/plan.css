.plan { display: block; width: 100%; border-radius: 8px }
.crown { fill: none; stroke: #2c4d1a; stroke-width: 0.8px; vector-effect: non-scaling-stroke }
.trunk { fill: #4a3220 }
