circle.reading { fill: var(--foreground); stroke: var(--card); stroke-width: 2 }
a:hover .reading { stroke: var(--foreground) }
span.reading { width: 11px; height: 11px; border-radius: 50%; background: var(--foreground) }
.note { margin-top: 0.5rem; color: var(--foreground); white-space: pre-line }
dd { font-size: 1.25rem }
