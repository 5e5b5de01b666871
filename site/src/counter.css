.upright { --tone: var(--upright); }
.inverted { --tone: var(--inverted); }

.chip {
  display: block;
  padding: 1px 8px;
  font-size: 0.8rem;
  font-weight: 700;
  line-height: 1.5;
  white-space: nowrap;
  color: var(--night);
  background: var(--tone);
  border: 0;
  border-radius: 1em;
}

/* The height is fixed, so that nothing below it jumps about as heads come and go. */
.counter { grid-template-columns: 5.4rem 1fr; gap: 14px; height: 8.6rem; }
.counter > div { overflow-y: auto; }
.counter ol {
  display: flex;
  flex-wrap: wrap;
  gap: 3px 4px;
  margin: 3px 0 0;
  padding: 0;
  list-style: none;
}
.counter li { margin: 0; line-height: 1.3; }
.none { color: var(--faint); }

.total {
  display: grid;
  place-content: center;
  text-align: center;
  color: var(--faint);
  background: var(--night);
  border: 3px dotted var(--gold);
  border-radius: 12px;
}

.total strong {
  font: 700 3.4rem/1 var(--font-heading);
  font-variant-numeric: lining-nums;
  color: var(--cream);
}

.tags { position: absolute; inset: 0; container-type: inline-size; pointer-events: none; }
.center-line { position: absolute; left: 50%; translate: -50%; border-left: 2px dotted #fff6; }

/* A thread runs from each tag toward its head, and fades before it gets to the face. */
.tag {
  position: absolute;
  right: 0.6%;
  display: flex;
  align-items: center;
  width: 41%;
  translate: 0 -50%;
}
.tag::before {
  flex: 1;
  height: 2px;
  content: "";
  background: linear-gradient(to right, transparent, var(--tone));
}
.tag.left { right: auto; left: 0.6%; flex-direction: row-reverse; }
.tag.left::before { scale: -1 1; }

@container (width < 480px) {
  .word { display: none; }
}
