.visit { fill: var(--selected); fill-opacity: 0.18 }
path.visited { stroke: var(--selected); stroke-width: 4 }

.visit-badge rect { fill: var(--selected) }
g.visit-badge text { fill: var(--panel); font-weight: 700; text-anchor: middle; dominant-baseline: central }
