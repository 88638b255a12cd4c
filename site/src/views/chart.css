.chart { display: grid; grid-template-columns: var(--lane-columns) }
.chart > svg { display: block; width: 100%; max-width: none }
svg { overflow: visible }

.ticks { grid-column: 2; position: relative; height: 1.4rem; font-size: 0.75rem; color: var(--muted-foreground) }
.ticks span { position: absolute; translate: -50%; white-space: nowrap }

ul, li { margin: 0; padding: 0; list-style: none }
.lanes li { display: grid; align-content: center; padding-inline-end: 0.75rem; line-height: 1.3 }
.lanes :global(a), .lanes small { overflow: hidden; text-overflow: ellipsis; white-space: nowrap }
.lanes small { font-size: 0.75rem; color: var(--muted-foreground) }

.rule { stroke: var(--border) }
.uncovered { stroke: var(--input); stroke-dasharray: 1 4; stroke-linecap: round }
.bar { fill: var(--tone-soft); stroke: var(--tone); transition: fill 0.15s, stroke 0.15s }
.bar:hover { stroke-width: 2 }
.part-unused { fill: var(--secondary); stroke: color-mix(in srgb, var(--input) 55%, var(--card)) }
.part-too_late { fill: var(--card); stroke: var(--input); stroke-dasharray: 4 3 }
pattern rect { fill: var(--warning-mark); opacity: 0.45 }
pattern circle { fill: var(--muted-foreground) }
.extension { fill: url(#dots); stroke: var(--input) }
.spell { fill: url(#hatch); stroke: var(--warning-mark); pointer-events: none }

.stairs, .links { pointer-events: none }
.stairs line { stroke: var(--tone); stroke-width: 3; stroke-linecap: round }
.check { fill: var(--card); stroke: var(--tone); stroke-width: 3 }
.links line, .links .check { stroke: var(--tone); stroke-width: 1.5 }
.dot, .gap circle { fill: var(--tone) }
.gap path { stroke: var(--card); stroke-width: 2.5; stroke-linecap: round }

text { fill: var(--foreground); font-size: 0.75rem; font-weight: 600; stroke: var(--card); stroke-width: 3; paint-order: stroke }
text.before { text-anchor: end }

.legend { display: flex; flex-wrap: wrap; gap: 0.25rem 1.25rem; font-size: 0.8rem; color: var(--muted-foreground) }
.legend :global(li) { margin: 0; display: flex; align-items: center; gap: 0.4rem }
i { box-sizing: border-box; width: 22px; height: 12px; border-radius: 3px }
.ring { width: 12px; border: 3px solid var(--tone); border-radius: 50% }
.bullseye { width: 16px; height: 16px; padding: 2px; background: var(--tone) content-box }
.used { border: 1px solid var(--tone); background: var(--tone-soft) }
.unused { border: 1px solid color-mix(in srgb, var(--input) 55%, var(--card)); background: var(--secondary) }
.slider { height: 8px; border-radius: 0; background: var(--tone); opacity: 0.55 }
.too-late { border: 1px dashed var(--input) }
.lapse { height: 0; border-top: 2px dotted var(--input); border-radius: 0 }

.dotted {
  border: 1px solid var(--input);
  background: radial-gradient(var(--muted-foreground) 1px, transparent 1.4px) 0 0 / 5px 5px;
}

.hatched {
  border: 1px solid var(--warning-mark);
  background: repeating-linear-gradient(135deg, var(--warning-mark) 0 1px, transparent 1px 5px);
}

@media (width < 40rem) {
  .lanes small { display: none }
  .lanes { font-size: 0.8rem }
}
