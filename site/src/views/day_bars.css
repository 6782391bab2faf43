p { margin: 0 0 0.35rem; padding-top: 0.6rem; font-weight: 500; border-top: 1px solid var(--rule) }

.from-trees { --color: var(--shade) }
.from-buildings { --color: var(--building-shade) }
.day-key { display: flex; gap: 1rem; margin: -0.2rem 0 0.35rem }
.key::before { background: var(--color) }

/* The margins line the bars up with the thumb of the slider under them. */
.day {
  display: grid;
  grid-template-columns: repeat(13, minmax(0, 1fr));
  margin: 0 calc(var(--time-width) + 8px) 0 calc(var(--play-width) + 8px);
  padding: 0;
  list-style: none;
}

li { position: relative; display: grid; gap: 2px; margin: 0; padding: 0 1px; color: var(--muted-foreground); font-size: 0.7rem; text-align: center }
.well { display: flex; flex-direction: column; justify-content: end; height: 2.6rem; overflow: hidden; background: color-mix(in srgb, var(--sun) 16%, transparent); border-radius: 4px }
.well span { background: color-mix(in srgb, var(--color) 35%, transparent) }
.well.night { background: var(--rule) }

.chosen { color: var(--shade); font-weight: 700 }
.chosen .well:not(.night) { background: color-mix(in srgb, var(--sun) 45%, transparent) }
.chosen .well span { background: var(--color) }

/* The number is a total, so it isn't in the trees' color. */
.stacked .chosen { color: var(--foreground) }

.share { justify-self: center }

/* Buildings bring runs of three-digit numbers, which need the whole of a narrow stage. */
@media (75rem <= width < 80rem) {
  .stacked { margin-inline: 0 }
}

@media (width < 36rem) {
  .day { margin-inline: 0 }
}
