.result { display: flex; flex-wrap: wrap; align-items: center; gap: 0.25rem 0.75rem; margin-block: -0.75rem }
.result strong { font-size: 1.6rem; font-weight: 600 }
.result span { font-size: 1.25rem; color: var(--muted-foreground) }
