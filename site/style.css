@import "stet/look";

@palette { color: #0b6e75; gray: warm }

:root {
  --radius: 8px;
  --font-heading: "Iowan Old Style", Charter, Georgia, "Liberation Serif", serif;
  --font-tag: ui-monospace, "SF Mono", Menlo, Consolas, "Liberation Mono", monospace;
}

h1, h2, .brand { font-family: var(--font-heading) }
h1 { font-size: 2rem; line-height: 1.15 }
h2 { font-size: 1.3rem }
h1, h2, hgroup, dd, li, p { overflow-wrap: anywhere }
.brand { font-size: 1.2rem; line-height: 1.05 }
.shell > header { padding-inline: 1rem }
.tag { font-family: var(--font-tag); font-weight: 600 }
a.tag:not(:hover) { text-decoration: none }

/* Each standing has one color, which whatever is inside it can take. */
.is-traceable { --tone: var(--primary-text); --tone-soft: var(--selected) }
.is-in_doubt { --tone: var(--warning-mark); --tone-soft: var(--warning-soft) }
.is-broken { --tone: var(--destructive); --tone-soft: var(--destructive-soft) }

/* A notice is a strip under the top bar. */
.notice { padding: 0.4rem 1rem; background: var(--selected); font-size: 0.85rem; text-align: center }
.notice button { margin-inline-start: 0.5rem }

/* A sheet is the page about one record. */
.sheet {
  display: grid;
  grid-template-columns: minmax(0, 1fr);
  align-content: start;
  gap: 1.5rem;
  width: 100%;
  max-width: 72rem;
  margin-inline: auto;
  padding: 1.5rem clamp(1rem, 2.5vw, 2rem) 4rem;
}

.sheet > section { display: grid; grid-template-columns: minmax(0, 1fr); gap: 0.75rem }
.sheet header { display: flex; flex-wrap: wrap; align-items: center; gap: 0.5rem 1rem }
.sheet header > :first-child { flex: 1 1 16rem; margin: 0 }

/* A plot is the card that holds a chart. */
.plot {
  --lane-columns: 11.5rem minmax(0, 1fr);
  padding: 1rem 1.5rem 0.75rem 1.25rem;
  border: 1px solid var(--border);
  border-radius: 12px;
  background: var(--card);
  break-inside: avoid;
}

@media (width < 40rem) {
  .plot { --lane-columns: 4.5rem minmax(0, 1fr); padding-inline: 0.75rem 1rem }
}

/* A list of records goes beside the sheet of the one that's open, or below it on a narrow screen. */
.browser { display: grid; grid-template-columns: 23rem minmax(0, 1fr) }

.browser > aside {
  grid-area: 1 / 1;
  display: grid;
  grid-template-columns: minmax(0, 1fr);
  align-content: start;
  gap: 0.75rem;
  position: sticky;
  top: var(--look-bars);
  height: calc(100dvh - var(--look-bars));
  overflow-y: auto;
  grid-auto-rows: max-content;
  padding: 1.25rem 1rem;
  border-inline-end: 1px solid var(--border);
}

@media (width < 62rem) {
  .brand { font-size: 0.9rem }
  .shell > header > .row { gap: 0.125rem }
  .browser { grid-template-columns: minmax(0, 1fr) }
  .browser > aside { grid-area: auto; position: static; height: auto; border: 0; border-top: 1px solid var(--border) }
}

@media print {
  .browser { display: block }
  .browser > aside, .sheet button { display: none }
  .sheet { print-color-adjust: exact }
}
