.toolbar {
  display: flex;
  flex-wrap: wrap;
  gap: 6px;
  justify-content: center;
  container-type: inline-size;
}

@container (width < 600px) {
  .toolbar :global(button) { padding-inline: 9px; }
}

@container (width < 550px) {
  .toolbar :global(svg) { display: none; }
}

/* The six buttons share one row, which leaves room for Rewind. */
@container (width < 430px) {
  .toolbar > :global(*) { flex-grow: 1; }
  .toolbar :global(button) { flex-grow: 1; min-width: 0; padding-inline: 3px; font-size: 0.85rem; }
}

button.primary { color: #fff; background: #cf2a5b; border-color: #cf2a5b; }
button.primary:hover { background: #b81f4d; }
button.freeze[aria-pressed="true"] { color: var(--night); background: #b5e6ff; }

.tricks { display: grid; grid-template-columns: repeat(3, 1fr); gap: 6px; }
.tricks :global(button) { padding-inline: 4px; font-size: 0.9rem; }
.tricks :global(button[aria-pressed="true"]) { color: var(--night); background: var(--gold); }

/* On a sideways phone the panel may be too narrow for three. */
@media (560px <= width < 1100px) and (height < 500px) {
  .tricks { grid-template-columns: repeat(auto-fit, minmax(max(6rem, 30%), 1fr)); }
}
