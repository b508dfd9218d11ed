.slider { flex: 1; margin-right: 12px }
div.chart { min-height: 140px; --phase: var(--descent) }
circle.chosen { fill: var(--foreground) }
line.chosen { stroke: var(--foreground); stroke-opacity: 0.5; stroke-dasharray: 3 3 }
