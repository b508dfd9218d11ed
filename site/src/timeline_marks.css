.visit { fill: var(--selected); fill-opacity: 0.18 }
path.visited { stroke: var(--selected); stroke-width: 4 }

.visit-badge rect { fill: var(--selected) }
g.visit-badge text { fill: var(--panel); font-weight: 700; text-anchor: middle; dominant-baseline: central }

.note { fill: var(--panel); stroke: var(--foreground); stroke-width: 1.25; cursor: help }
.note.visited { fill: var(--selected); stroke: var(--panel); stroke-width: 2; r: 5px }
.leader, .callout { pointer-events: none }
.leader { stroke: var(--selected); stroke-opacity: 0.7 }
text.callout { fill: var(--selected); dominant-baseline: central }
