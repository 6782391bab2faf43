figure { margin: 0; max-width: 40rem }
figcaption { margin-bottom: 0.3rem; color: var(--foreground); font-weight: 600 }
svg { display: block; width: 100% }
.rule { stroke: var(--rule) }
text { fill: var(--muted-foreground); font-size: 12px }
