.upright { --tone: var(--upright); }
.inverted { --tone: var(--inverted); }

.chip {
  display: block;
  padding: 1px 8px;
  font-size: 0.8rem;
  font-weight: 700;
  line-height: 1.5;
  white-space: nowrap;
  color: var(--night);
  background: var(--tone);
  border: 0;
  border-radius: 1em;
}

/* The height is fixed, so that nothing below it jumps about as heads come and go. */
.counter { grid-template-columns: 5.4rem 1fr; gap: 14px; height: 8.6rem; }
.counter > div { overflow-y: auto; }
.counter ol {
  display: flex;
  flex-wrap: wrap;
  gap: 3px 4px;
  margin: 3px 0 0;
  padding: 0;
  list-style: none;
}
.counter li { margin: 0; line-height: 1.3; }
.none { color: var(--faint); }

.total {
  display: grid;
  place-content: center;
  text-align: center;
  color: var(--faint);
  background: var(--night);
  border: 3px dotted var(--gold);
  border-radius: 12px;
}

.total strong {
  font: 700 3.4rem/1 var(--font-heading);
  font-variant-numeric: lining-nums;
  color: var(--cream);
}

/* On a sideways phone it gives up its heading, to leave room for Rewind. */
@media (560px <= width < 1100px) and (height < 500px) {
  .counter { grid-template-columns: 4.4rem 1fr; gap: 8px; height: 5.2rem; padding: 6px 8px; }
  .counter h2 { position: absolute; clip-path: inset(50%); }
  .total { line-height: 1.1; }
  .total strong { font-size: 2.4rem; }
}

.tags { position: absolute; inset: 0; container-type: inline-size; pointer-events: none; }
.center-line { position: absolute; left: 50%; translate: -50%; border-left: 2px dotted #fff6; }

/* This is as tall as the booth, and as wide as a chip and the gap around it are tall. */
.ruler { width: calc(1.2rem + 4px); height: 100%; }

/* Tags keep to the right, since the clamps' controls are on the left. */
.tag {
  position: absolute;
  right: 0.6%;
  display: flex;
  align-items: center;
  width: 41%;
  translate: 0 -50%;
}
.tag .chip { transform-origin: left; }

/* A thread bends from each tag to the level of its head, and fades before it gets to the face. */
.thread {
  position: relative;
  flex: 3;
  height: 2px;
  background: linear-gradient(to right, transparent, var(--tone));
}
.bend { flex: 1; width: 0; height: 2px; overflow: visible; stroke: var(--tone); stroke-width: 2px; }

@container (width < 480px) {
  .word { display: none; }
}
