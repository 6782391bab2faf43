.finalists:focus { outline: none }

.invitation {
  display: flex;
  flex-wrap: wrap;
  gap: 0.6rem 1rem;
  align-items: center;
  justify-content: space-between;
  padding: 0.9rem 1rem;
  border: 1px dashed var(--muted-foreground);
  border-radius: 10px;
}

.cards { display: grid; grid-template-columns: repeat(auto-fit, minmax(min(13rem, 100%), 1fr)); gap: 0.8rem }

/* Cards that stand side by side share their rows, so a line that wraps in one makes room in all.
   The rows are the name, the picture, six of figures (seven with buildings), and the notes. */
.finalist, dl, .headline { display: grid; grid-template-rows: subgrid; row-gap: 0 }

.finalist {
  grid-row: span 9;
  padding: 0.7rem;
  border: 1px solid var(--rule);
  border-top: 4px solid var(--series);
  border-radius: 10px;
}

.with-buildings .finalist { grid-row: span 10 }
.finalist:only-of-type { max-width: 24rem }
.finalist header { display: flex; gap: 0.5rem; align-items: center; margin-bottom: 0.6rem }
h3 { flex: 1; font-size: 1.1rem }

dl { grid-row: 3 / -2; grid-template-columns: 1fr 1fr; column-gap: 0.5rem; margin: 0.6rem 0; font-size: 0.8rem }
dt { color: var(--muted-foreground) }
dd { margin: 0 }
.headline { grid-row: span 3 }
.headline dt { align-self: end }
.big { font-size: 1.45rem; font-weight: 700; line-height: 1.2 }
.shade { color: var(--shade) }
.water { color: var(--water) }
.line { grid-column: 1 / -1; display: flex; gap: 0.3rem; justify-content: space-between; margin-top: 0.3rem; padding-top: 0.3rem; border-top: 1px solid var(--rule) }
.line dd { white-space: nowrap }

.notes { display: flex; flex-wrap: wrap; gap: 0.3rem; align-content: start }
.notes > :global(:is(p, .caution)) { width: 100%; margin: 0 }
.too-short { font-size: 0.85rem }
.reasons { grid-row: 2 / -1; display: grid; gap: 0.6rem; align-content: start }
