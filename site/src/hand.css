.segmented { background: var(--panel); }
.segmented :global(button) { color: var(--cream); background: none; }
.segmented :global(button[aria-pressed="true"]) { color: var(--night); background: var(--gold); }

.hint { margin: 0; font-size: 0.9rem; text-align: center; color: var(--faint); }
.caution { color: var(--gold); }
