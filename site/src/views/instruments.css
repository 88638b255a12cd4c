line.today { stroke: var(--foreground); stroke-width: 2 }
span.today { width: 2px; height: 14px; background: var(--foreground) }
input { width: min(100%, 22rem) }
