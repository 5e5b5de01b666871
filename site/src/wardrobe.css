.wardrobe {
  grid-area: wardrobe;
  grid-template-columns: repeat(auto-fit, minmax(190px, 1fr));
  gap: 9px 18px;
}
.wardrobe header { grid-column: 1 / -1; }

.rack { display: grid; grid-template-columns: repeat(5, 1fr); gap: 3px 4px; }
.rack p { grid-column: 1 / -1; font-size: 0.85rem; color: var(--faint); }
.rack b { margin-right: 0.5em; color: var(--cream); }

.tile { position: relative; min-width: 0; }
.tile :global(canvas) { background: #6b5486; border-radius: 8px; }
.tile:has(:checked) :global(canvas) { background: #5cc4bd; }

/* The radio button is a clear pane over its picture. */
.tile input {
  position: absolute;
  inset: 0;
  width: 100%;
  height: 100%;
  margin: 0;
  appearance: none;
  cursor: pointer;
  background: none;
  border: 0;
  border-radius: 8px;
  box-shadow: none;
}

.tile input::before, .tile input::after { content: none; }
.tile input:hover { box-shadow: 0 0 0 2px var(--faint); }
.tile input:checked { box-shadow: 0 0 0 2px var(--gold); }
