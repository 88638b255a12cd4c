.ladder { margin: 0; padding: 0; list-style: none }

li {
  position: relative;
  display: flex;
  flex-wrap: wrap;
  gap: 0.25rem 2rem;
  margin: 0;
  padding: 0.6rem 0 0.6rem 2rem;
}

li > :first-child { flex: 3 1 18rem }

/* Each rung has a ring, and a line down to the next. */
li::before, li:not(:last-child)::after { content: ""; position: absolute; box-sizing: border-box }
li::before { top: 0.85rem; left: 0; width: 14px; height: 14px; border: 3px solid var(--tone); border-radius: 50% }
li::after { top: calc(0.85rem + 14px); bottom: -0.85rem; left: 6px; border-left: 2px solid var(--tone) }
li.is-broken::after { border-left-style: dashed }
li:last-child::before { background: var(--tone) }

h3 { margin: 0; font: 600 1rem/1.4 var(--font-sans) }
li p { max-width: none; margin: 0.1rem 0 0; color: var(--muted-foreground) }

.figures {
  flex: 1 1 13rem;
  display: grid;
  grid-template-columns: 1fr auto;
  align-content: start;
  gap: 0.25rem;
  font-variant-numeric: tabular-nums;
}

.adds { color: var(--muted-foreground) }
.meter { grid-column: 1 / -1; border-radius: 4px; background: var(--secondary) }

/* The bar grows from its middle, as an error bar does. */
.meter div {
  min-width: 2px;
  height: 8px;
  margin-inline: auto;
  border-radius: 4px;
  background: var(--tone);
  transition: width 0.2s;
}
