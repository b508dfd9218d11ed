.phase-bar { fill: var(--phase) }
text.phase-name { fill: var(--phase); font-weight: 600; text-anchor: middle }

/* A finger that moves up or down the timeline still scrolls the page. */
#timeline { cursor: grab; touch-action: pan-y }

.caption { margin: 0; color: var(--selected) }

.lane { fill: var(--deeps) }
.lane-name { text-anchor: end; dominant-baseline: central }
path.sensor { stroke: var(--faint); stroke-width: 1.25 }
