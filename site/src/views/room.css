.room-parts { display: grid; grid-template-columns: minmax(0, 3fr) minmax(0, 2fr); gap: 1.25rem; align-items: start }
figure { margin: 0 }
figcaption { margin-top: 0.5rem; color: var(--foreground); font-size: 0.86rem }

.excluded { display: grid; gap: 2px; max-height: 25rem; margin: 0.5rem 0 0; padding: 0; overflow-y: auto; list-style: none }
li { position: relative; margin: 0; padding: 0.45rem 0.6rem; border-radius: 8px }
li:hover { background: var(--paper) }
li:has([aria-pressed="true"]) { background: color-mix(in srgb, #c21f1f 11%, transparent) }
li small { display: block }
li button { position: static; font-weight: 600; background: none }

/* The whole row can be clicked. */
li button::after { content: ""; position: absolute; inset: 0 }

@media (width < 48rem) {
  .room-parts { grid-template-columns: minmax(0, 1fr) }
}
