.phase-bar { fill: var(--phase) }
text.phase-name { fill: var(--phase); font-weight: 600; text-anchor: middle }
