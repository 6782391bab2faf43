.legs { stroke: #3d3a46; stroke-width: 0.13 }
.face { fill: #b97f55 }
.umbrella { fill: #d9482f }
.kandura :is(.clothes, .hair) { fill: #fff; stroke: #0004; stroke-width: 0.03 }
.abaya :is(.clothes, .hair) { fill: #1f1c26 }
.shirt .clothes { fill: #f08a3c }
.shirt .hair { fill: #2c2320 }
.windows { fill: #33475a }
.wheel { fill: #c9c9cf; stroke: #26242b; stroke-width: 0.2 }
