.result { display: flex; flex-wrap: wrap; align-items: center; gap: 0.25rem 0.75rem; margin-block: -0.75rem }
.result strong { font-size: 1.6rem; font-weight: 600 }
.result span { font-size: 1.25rem; color: var(--muted-foreground) }

/* The list only needs a way to it when it's below the sheet. */
.to-list { justify-self: start; margin-block: -0.75rem }

@media (width >= 62rem) {
  .to-list { display: none }
}
