.scene { display: block; width: 100%; border-radius: 8px }
.sun { fill: #fff6cf; stroke: #ffd66b88; stroke-width: 12; paint-order: stroke }
.skyline { fill: #cdc6bd; opacity: 0.7 }
.dunes { fill: #e8c992 }
.dusk { fill: #35204f }
text { fill: #3d2f18; font-size: 14px; font-weight: 600 }
