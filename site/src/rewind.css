.rewinder { container-type: inline-size; }

/* It's a little marquee, with the dotted gold edge of the head counter. */
.rewind {
  display: grid;
  grid-template: "reading back track forward most" / 5.2rem auto minmax(0, 1fr) auto auto;
  gap: 4px 6px;
  align-items: center;
  padding: 5px 7px;
  background: var(--panel);
  border: 2px dotted var(--gold);
  border-radius: 14px;
}

/* Its column's width is fixed, so that the slider doesn't shift under a finger. */
.reading { grid-area: reading; margin: 0; line-height: 1.2; white-space: nowrap; }
.reading label { display: block; font: 700 1rem/1.2 var(--font-heading); color: var(--gold); }
.reading span { font-size: 0.9rem; font-variant-numeric: tabular-nums; }

.rewind button { padding-inline: 10px; white-space: nowrap; }
.rewind :global(.track) { grid-area: track; }
.back { grid-area: back; }
.forward { grid-area: forward; }
.most { grid-area: most; }
.most:enabled { color: var(--gold); border-color: var(--gold); }

@container (width < 470px) {
  .rewind {
    grid-template: "track track track track" "reading back forward most" / 1fr auto auto auto;
  }
}
