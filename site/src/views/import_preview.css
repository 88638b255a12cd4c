p { max-width: none; margin: 0 }
.names { max-height: 6lh; overflow-y: auto }
small { display: block; color: var(--muted-foreground) }
.figure { white-space: nowrap }
.stats { grid-template-columns: repeat(auto-fit, minmax(6.5rem, 1fr)) }
