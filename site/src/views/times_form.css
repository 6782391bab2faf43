.hours { display: grid; grid-template-columns: repeat(7, minmax(0, 1fr)); gap: 4px }

.hours button {
  min-width: 0;
  padding: 0;
  background: var(--panel);
  border: 1px solid var(--rule);
  border-radius: 7px;
}

.hours button[aria-pressed="true"] { color: var(--panel); background: var(--shade); border-color: var(--shade) }

.pair { display: grid; grid-template-columns: 4fr 5fr; gap: 0.5rem }
.pair select { min-width: 0; width: 100% }
