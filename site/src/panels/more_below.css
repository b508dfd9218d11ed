/* This takes no room, not even the tab's gap, so that showing it can't change what fits. */
.more-below { position: relative; z-index: 1; margin-top: -10px; pointer-events: none }

.more-below span {
  position: absolute;
  inset: auto 0 -6px;
  display: flex;
  align-items: center;
  gap: 4px;
  width: fit-content;
  margin-inline: auto;
  padding: 2px 12px 2px 8px;
  border: 1px solid var(--rule);
  border-radius: 1em;
  background: var(--secondary);
  font-size: 12px;
}
