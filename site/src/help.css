.help { width: min(38rem, 100vw - 2rem); max-width: none }
h3 { margin: 14px 0 2px; font-size: 14px }
p { margin: 0; color: var(--faint) }
