/* It's a little marquee, with the dotted gold edge of the head counter. */
.rewind {
  display: grid;
  grid-template: "reading back track forward most" / 5.2rem auto minmax(0, 1fr) auto auto;
  gap: 4px 6px;
  align-items: center;
  padding: 5px 7px;
  background: var(--panel);
  border: 2px dotted var(--gold);
  border-radius: 14px;
}

/* Its column's width is fixed, so that the slider doesn't shift under a finger. */
.reading { grid-area: reading; margin: 0; line-height: 1.2; white-space: nowrap; }
.reading label { display: block; font: 700 1rem/1.2 var(--font-heading); color: var(--gold); }
.reading span { font-size: 0.9rem; font-variant-numeric: tabular-nums; }

.rewind button { padding-inline: 10px; white-space: nowrap; }
.back { grid-area: back; }
.forward { grid-area: forward; }
.most { grid-area: most; }
.most:enabled { color: var(--gold); border-color: var(--gold); }

/* The thumb is a bulb on a rail, with a needle that passes behind the chart. */
.track {
  --thumb: 16px;
  --rail: linear-gradient(#8a5a1c 0 0) center bottom 7px / calc(100% - var(--thumb)) 3px no-repeat;
  --bulb:
    radial-gradient(circle at 50% calc(100% - 8px), #fff6d6 3px, var(--gold) 6px, transparent 8px),
    linear-gradient(var(--cream) 0 0) center / 2px 100% no-repeat;
  grid-area: track;
  position: relative;
  /* The strip would otherwise be stretched to whole pixels, away from where it's pointed at. */
  width: round(down, 100%, 1px);
  height: 44px;
  background: var(--rail), var(--night);
  border-radius: 8px;
}

.track input {
  display: block;
  width: 100%;
  height: 100%;
  min-height: 0;
  margin: 0;
  padding: 0;
  appearance: none;
  cursor: ew-resize;
  background: none;
  touch-action: none;
}
.track input:disabled { cursor: default; }
.track:has(:disabled) { opacity: 0.5; }

.track input::-webkit-slider-runnable-track { height: 100%; background: none; }
.track input::-moz-range-track { background: none; }
.track input::-moz-range-progress { background: none; }

.track input::-webkit-slider-thumb {
  width: var(--thumb);
  height: 44px;
  margin: 0;
  appearance: none;
  background: var(--bulb);
  border: 0;
  border-radius: 0;
  outline: none;
  box-shadow: none;
}

.track input::-moz-range-thumb {
  width: var(--thumb);
  height: 44px;
  background: var(--bulb);
  border: 0;
  border-radius: 0;
  outline: none;
  box-shadow: none;
}

.track input:focus-visible { border-radius: 8px; outline: 2px solid var(--gold); }

@container (width < 470px) {
  .rewind {
    grid-template: "track track track track" "reading back forward most" / 1fr auto auto auto;
  }
}
