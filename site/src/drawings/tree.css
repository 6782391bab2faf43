.wood { fill: #6b4a2f }
.deep { fill: color-mix(in srgb, currentColor 72%, #0c2a1e) }
.middle { fill: currentColor }
.sunlit { fill: color-mix(in srgb, currentColor 74%, #f6f5a8) }
.portrait { flex: none; width: 2.3rem; height: 2.3rem }
