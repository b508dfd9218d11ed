.open-dive { width: min(44rem, 100vw - 2rem); max-width: none }
form { max-width: none; gap: 10px }
h2, p { margin: 0 }

textarea {
  width: 100%;
  height: 14rem;
  field-sizing: fixed;
  font: 13px/1.5 ui-monospace, monospace;
  white-space: pre;
}

.chosen-file { display: flex; align-items: center; justify-content: center; gap: 12px; height: 14rem; border: 1px dashed var(--faint); border-radius: var(--radius) }
.findings { min-height: 1.5em }
.cancel { margin-left: auto }
