.probe, .readout { pointer-events: none }
.probe { stroke: var(--foreground); stroke-opacity: 0.55; stroke-dasharray: 3 3 }
text.readout { fill: var(--foreground); font-size: 13px; font-weight: 600; stroke-width: 6; stroke-opacity: 0.9 }

@media (width < 420px) {
  text.readout.by-depth { font-size: 11px }
}
