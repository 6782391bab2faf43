h2 { font-size: 1.5rem }

.readout { display: flex; flex-wrap: wrap; gap: 0.2rem 1.2rem; margin: 0; font-variant-numeric: tabular-nums }
.key::before { content: ""; display: inline-block; width: 0.75em; height: 0.75em; margin-inline-end: 0.4em; border-radius: 3px }
.counted::before { background: var(--shaded-paving) }
.missed::before { background: #6b6672 }

.time-field { display: flex; gap: 0.7rem; align-items: center }
.time-field input { flex: 1; min-width: 0; accent-color: var(--sun); --primary: var(--sun) }
.time-field span { font-size: 1.15rem; font-weight: 700; font-variant-numeric: tabular-nums }
