.layer { fill: var(--mixed); fill-opacity: 0.11 }
.edge { stroke: var(--faint); stroke-opacity: 0.4 }

text.title { fill: var(--foreground); font-size: 12px; font-weight: 600; text-anchor: middle }
.blank-label, .layer-label, .boundary-label { dominant-baseline: central }
.blank-label { font-style: italic }
text.layer-label { fill: var(--mixed); font-size: 12px; font-weight: 600 }

text.boundary-label { fill: var(--foreground) }

/* The two colours add up to white, which shows where descent and ascent agree. */
@media screen {
  path.trace { mix-blend-mode: screen }
}

path.trace { stroke-width: 2 }
path.trace.recorded { stroke-width: 1.25; stroke-dasharray: 1 4 }

.band-edge { stroke: var(--selected) }
.band-grip { fill: var(--selected); cursor: ns-resize }
