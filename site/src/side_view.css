/* Things are dragged sideways here, so a finger can still scroll past. */
:global(#side) { border-radius: 8px; cursor: ew-resize; touch-action: pan-y; }

.note { font-size: 0.85rem; color: var(--faint); }
