/* The eyelets are 10.9cqw apart, so in a small booth their controls shrink to fit between. */
.eyelet {
  position: absolute;
  left: 0.6%;
  display: grid;
  grid-template: "screw button" / 1fr auto;
  gap: 2px;
  align-items: center;
  min-width: 22%;
  font-size: min(0.7rem, 4cqw);
  font-variant-numeric: tabular-nums;
  line-height: 1.1;
  white-space: nowrap;
  translate: 0 -50%;
  pointer-events: none;
}

/* Where neither control is showing, a pointer goes through to the mirror. */
.eyelet button, .screw { pointer-events: auto; }

/* This keeps room for the longest reading, so nothing moves as a clamp is fastened or turned. */
.eyelet::before {
  content: "15 cm out";
  grid-area: screw;
  min-width: 50px;
  padding-inline: 2px;
  visibility: hidden;
}

.eyelet button {
  grid-area: button;
  display: grid;
  place-content: center;
  width: min(26px, 10cqw);
  height: min(26px, 10cqw);
  min-height: 0;
  padding: 0;
  font-size: var(--font-size);
  color: var(--night);
  background: var(--cream);
  border-radius: 50%;
  box-shadow: 0 0 0 2px var(--night);
}

.eyelet button[aria-pressed="true"] { background: var(--gold); }

.screw {
  grid-area: screw;
  display: grid;
  grid-template: auto minmax(0, 1fr) / minmax(0, 1fr);
  height: min(1.1em + 23px, 10.7cqw);
  padding: 1px 2px 0;
  contain: inline-size;
  text-align: center;
  background: #1b0d26dd;
  border-radius: 8px;
}
.screw small { font: inherit; color: var(--cream); }
.screw :global(input) { width: 100%; min-width: 0; height: 100%; min-height: 0; margin: 0; }
