@import "stet/look";

@palette { color: #0f6b63; gray: warm }

:root {
  --font-size: 14px;
  --font-heading: "Iowan Old Style", "Palatino Linotype", Palatino, Georgia, "Liberation Serif", serif;
  --radius: 10px;

  /* A tree's shade is teal, a building's is violet, water is blue and the sun is amber, wherever
     they appear. */
  --shade: light-dark(#0f6b63, #5cc9b9);
  --building-shade: light-dark(#7a68a8, #a898d6);
  --water: light-dark(#1f63ad, #86bbf5);
  --sun: #f0a424;
  --paper: light-dark(#f6efe2, #171512);
  --panel: light-dark(#fffcf6, #211e1a);
  --rule: light-dark(#e5d9c3, #3a352d);

  /* The drawings are of a street in daylight, so these are the same in dark mode. */
  --sand: #ecd9b2;
  --asphalt: #9a9591;
  --soil: #b99a68;
  --paving: #ffe3a1;
  --shaded-paving: #27897f;
  --building-shadow: #7f6cb3;
}

body { background: var(--paper) }
h1, h2, h3 { font-family: var(--font-heading); margin: 0 }
h2 { font-size: 1.2rem }
small { color: var(--muted-foreground); font-size: 0.78rem; line-height: 1.35 }
output { font-variant-numeric: tabular-nums; font-weight: 600 }

/* The frame */

.app {
  display: grid;
  grid-template-columns: 17rem minmax(0, 1fr);
  gap: 1rem 1.5rem;
  align-items: start;
  max-width: 110rem;
  margin: 0 auto;
  padding: 1.1rem 1.5rem 2rem;
}

.masthead {
  grid-column: 1 / -1;
  display: flex;
  flex-wrap: wrap;
  gap: 0.5rem 1rem;
  align-items: center;
  justify-content: space-between;

  h1 { font-size: 1.9rem; line-height: 1.1 }
  p { margin: 0.2rem 0 0; color: var(--muted-foreground) }
}

.results {
  grid-column: -2;
  display: grid;
  grid-template-columns: minmax(0, 1fr) clamp(28rem, 32vw, 33rem);
  gap: 1rem;
}

.finalists, .room { grid-column: 1 / -1 }

/* Each finalist has a color, on its card and in the charts. Shade, water and the sun have taken
   the other hues, so the second is ink on the light page, and chalk on the dark one. */
.series-0 { --series: light-dark(#c8501e, #f58f5e) }
.series-1 { --series: light-dark(#2b2118, #faf3e3) }
.series-2 { --series: light-dark(#4a7d1c, #9bd164) }
.series-3 { --series: light-dark(#c02f7a, #f58cc2) }

/* A badge that holds a sentence, and so may wrap. */
.caution {
  flex-wrap: wrap;
  gap: 0 0.5rem;
  height: auto;
  padding-block: 0.25rem;
  border-radius: 8px;
  line-height: 1.35;
  white-space: normal;
}

/* A word or a figure, after a swatch of its color. */
.key::before { content: ""; display: inline-block; width: 0.75em; height: 0.75em; margin-inline-end: 0.4em; border-radius: 3px }

.panel {
  display: grid;
  grid-template-columns: minmax(0, 1fr);
  gap: 0.8rem;
  align-content: start;
  padding: 1rem;
  background: var(--panel);
  border: 1px solid var(--rule);
  border-radius: 14px;

  > header p { margin: 0.15rem 0 0; color: var(--muted-foreground); font-size: 0.82rem }
}

@media (width < 75rem) {
  .results { grid-template-columns: minmax(0, 1fr) }
}

@media (width < 56rem) {
  /* A control that takes the focus is scrolled clear of the bar at the bottom. */
  html { scroll-padding-bottom: 5rem }
  .app { grid-template-columns: minmax(0, 1fr); padding: 1rem 0.6rem 5rem }
  .masthead h1 { font-size: 1.6rem }
  .panel { padding: 0.8rem }
  .toasts { --toasts-inset: auto 1rem 5rem auto }
}

/* Settings */

/* Notices keep clear of the sheet's fields, and of the keyboard that comes up for them. */
.app:has(.settings-sheet) .toasts { --toasts-inset: 1rem 1rem auto auto }

.settings {
  display: grid;
  grid-template-columns: minmax(0, 1fr);
  gap: 0.6rem;
  align-content: start;
  scroll-margin-block: 0.5rem;

  &:focus { outline: none }
  h2 { padding-bottom: 0.3rem; border-bottom: 1px solid var(--rule) }
  .segmented { display: flex; width: 100% }
  .segmented button { flex: 1; padding-inline: 0.3rem }
  .trunks button { flex: auto; height: auto; min-width: 0; white-space: normal }
}

.direction {
  display: grid;
  grid-template-columns: 8rem minmax(0, 1fr);
  gap: 0.7rem;
  align-items: center;

  /* There's room for two lines, so that the slider stays put while it's dragged. */
  output { min-height: 2lh }
}

.field { display: grid; gap: 0.1rem }
.field input[type="range"] { width: 100%; margin: 0; accent-color: var(--shade) }

.field-top {
  display: flex;
  gap: 0.5rem;
  align-items: center;
  justify-content: space-between;
  font-weight: 500;
}

.length {
  display: flex;
  gap: 0.3rem;
  align-items: center;
  color: var(--muted-foreground);

  input {
    width: 3.9rem;
    min-height: 0;
    height: 1.7rem;
    padding: 0 0.4rem;
    text-align: end;
    font-weight: 600;
  }
}
