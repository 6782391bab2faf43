.finalists:focus { outline: none }

.invitation {
  display: flex;
  flex-wrap: wrap;
  gap: 0.6rem 1rem;
  align-items: center;
  justify-content: space-between;
  padding: 0.9rem 1rem;
  border: 1px dashed var(--muted-foreground);
  border-radius: 10px;
}

.cards { display: grid; grid-template-columns: repeat(auto-fit, minmax(min(13rem, 100%), 1fr)); gap: 0.8rem }

.finalist {
  display: grid;
  gap: 0.6rem;
  align-content: start;
  padding: 0.7rem;
  border: 1px solid var(--rule);
  border-top: 4px solid var(--series);
  border-radius: 10px;
}

.finalist:only-of-type { max-width: 24rem }
.finalist header { display: flex; gap: 0.5rem; align-items: center }
h3 { flex: 1; font-size: 1.1rem }

dl { display: grid; grid-template-columns: 1fr 1fr; gap: 0.3rem 0.5rem; margin: 0; font-size: 0.85rem }
dt { color: var(--muted-foreground) }
dd { margin: 0 }
.big { font-size: 1.45rem; font-weight: 700; line-height: 1.2 }
.shade { color: var(--shade) }
.water { color: var(--water) }
.line { grid-column: 1 / -1; display: flex; justify-content: space-between; padding-top: 0.3rem; border-top: 1px solid var(--rule) }

.merits { display: flex; flex-wrap: wrap; gap: 0.3rem }
