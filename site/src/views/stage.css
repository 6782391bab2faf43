.stage { --play-width: 2.9rem; --time-width: 3.6rem }
h2 { font-size: 1.5rem }
header :global(.crowded) { margin-top: 0.4rem }

.readout { display: flex; flex-wrap: wrap; gap: 0.2rem 1.2rem; margin: 0; font-variant-numeric: tabular-nums }

/* There's room for two lines even at night, so that the slider stays put while it's dragged. */
.readout.with-buildings { min-height: calc(2lh + 0.2rem) }
.by-buildings { width: 100% }
.by-buildings::before { background: var(--building-shadow) }
.counted::before { background: var(--shaded-paving) }
.missed::before { background: #6b6672 }

.time-field { display: grid; grid-template-columns: var(--play-width) 1fr var(--time-width); align-items: center }
.time-field button { justify-self: start }
.time-field :global(input) { width: 100%; min-width: 0; margin: 0 }
.time-field span { font-size: 1.15rem; font-weight: 700; font-variant-numeric: tabular-nums; text-align: end }

.better-side {
  display: flex;
  gap: 0.8rem;
  align-items: center;
  justify-content: space-between;
  margin: 0;
  padding: 0.6rem 0.8rem;
  background: color-mix(in srgb, var(--sun) 18%, transparent);
  border-radius: 8px;
}

.better-side button { flex: none; background: var(--panel) }

@media (width < 36rem) {
  .time-field { margin-top: 0.4rem }
}

figure { margin: 0 }
figcaption { margin-top: 0.15rem; color: var(--muted-foreground); font-size: 0.75rem }
.stage:has(> .empty) { align-content: center }
