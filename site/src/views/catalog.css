.catalog { display: flex; flex-direction: column; gap: 0.6rem }
.catalog :global(:is(th, td)) { padding-inline: 0.3rem }
.ranking { --row-background: var(--panel); min-height: 0; overflow: auto; overflow-anchor: none; scrollbar-width: thin }
footer { display: flex; flex-wrap: wrap; gap: 0.2rem 0.8rem; margin-top: auto; font-size: 0.82rem }

/* Beside the stage, the list takes its height and scrolls, so that a picked tree is in view. */
@media (width >= 75rem) {
  .catalog { contain: size; min-height: 42rem }
}

.buildings-alone { margin: 0; padding: 0.35rem 0.6rem; background: color-mix(in srgb, var(--building-shade) 20%, transparent); border-radius: 8px }

.name-cell { display: flex; gap: 0.45rem; align-items: center }
.about { min-width: 0; display: flex; flex-wrap: wrap; column-gap: 0.3rem; align-items: center }

small { display: block }
.crowded { padding: 0 0.3rem; font-size: 0.68rem; line-height: 1.5 }
.needs { width: 100%; font-size: 0.72rem; white-space: normal }
.place { color: var(--muted-foreground) }
.tree-name { max-width: 100%; font-weight: 600; text-align: start; white-space: normal }
.shade-figure { color: var(--shade); font-weight: 700 }
.water-figure { color: var(--water); font-weight: 600 }

.bar {
  display: block;
  width: 3rem;
  height: 6px;
  margin: 0.3rem 0 0.25rem auto;
  overflow: hidden;
  background: color-mix(in srgb, var(--sun) 35%, transparent);
  border-radius: 3px;
}

.bar span { display: block; height: 100%; background: var(--shade) }

.star { position: relative; z-index: 1; background: none }
.star[aria-pressed="true"] { color: light-dark(#b87400, var(--sun)) }
.star[aria-pressed="true"] :global(svg) { fill: var(--sun) }

@media (width < 30rem) {
  .name-cell :global(.portrait) { display: none }
}
