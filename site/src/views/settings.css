.forms { display: grid; grid-template-columns: repeat(auto-fit, minmax(min(15rem, 100%), 1fr)); gap: 1.25rem 2rem }

/* The settings stay in reach while the results scroll. The padding leaves room for focus rings. */
.sidebar {
  position: sticky;
  top: 0;
  max-height: 100dvh;
  margin: -0.5rem -0.75rem;
  padding: 0.5rem 0.75rem 1rem;
  overflow-y: auto;
  scrollbar-width: thin;
}

nav { display: flex; flex-wrap: wrap; gap: 0 0.6rem; align-items: baseline; justify-content: space-between; margin-bottom: 0.7rem; font-size: 0.82rem }
nav span { color: var(--muted-foreground) }
nav button { font-size: inherit; font-weight: 600 }

.settings-bar { display: none }

/* The sheet leaves the top of the screen clear, so the street can be seen to change. */
.settings-sheet { max-height: 55dvh; padding-top: 0; scroll-padding-top: 4rem; background: var(--panel) }
.settings-sheet::backdrop { background: #0001; backdrop-filter: none }

.sheet-top {
  position: sticky;
  top: 0;
  z-index: 1;
  display: flex;
  align-items: center;
  justify-content: space-between;
  margin: 0;
  padding: 0.6rem 0;
  background: var(--panel);
}

@media screen and (width < 56rem) {
  .sidebar { display: none }

  .settings-bar {
    position: fixed;
    inset: auto 0 0;
    z-index: 5;
    display: flex;
    gap: 1rem;
    align-items: center;
    justify-content: space-between;
    padding: 0.6rem 1rem;
    background: var(--panel);
    border-top: 1px solid var(--rule);
  }

  .settings-bar span { display: grid; min-width: 0 }
  .settings-bar small { overflow: hidden; text-overflow: ellipsis; white-space: nowrap }
  .settings-bar button { flex: none }
}
