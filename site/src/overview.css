div.overview { flex: 0 0 34px; cursor: ns-resize }
.frame { fill: #fff; fill-opacity: 0.12; stroke: var(--foreground); stroke-width: 1.5 }
