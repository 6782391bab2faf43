.catalog :global(:is(th, td)) { padding-inline: 0.4rem }

small { display: block }
.place { color: var(--muted-foreground) }
.tree-name { font-weight: 600 }
.shade-figure { color: var(--shade); font-weight: 700 }
.water-figure { color: var(--water); font-weight: 600 }

.bar {
  display: block;
  width: 4rem;
  height: 6px;
  margin: 0.3rem 0 0.25rem auto;
  overflow: hidden;
  background: color-mix(in srgb, var(--sun) 35%, transparent);
  border-radius: 3px;
}

.bar span { display: block; height: 100%; background: var(--shade) }
