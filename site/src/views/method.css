.method {
  grid-column: 1 / -1;
  display: grid;
  grid-template-columns: repeat(auto-fit, minmax(min(20rem, 100%), 1fr));
  gap: 1rem 2rem;
  padding: 0.5rem 1rem;
}

h2 { font-size: 1.05rem }
p { margin: 0.25rem 0 0; color: var(--muted-foreground); font-size: 0.85rem }
