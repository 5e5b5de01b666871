/* --thumb, --track-height and the strip's edges come from rewind_slider.stet. */

/* The thumb is a bulb on a rail, with a needle that passes behind the chart. */
.track {
  --rail: linear-gradient(#8a5a1c 0 0) center bottom 7px / calc(100% - var(--thumb)) 3px no-repeat;
  --bulb:
    radial-gradient(circle at 50% calc(100% - 8px), #fff6d6 3px, var(--gold) 6px, transparent 8px),
    linear-gradient(var(--cream) 0 0) center / 2px 100% no-repeat;
  position: relative;
  /* The strip would otherwise be stretched to whole pixels, away from where it's pointed at. */
  width: round(down, 100%, 1px);
  height: var(--track-height);
  background: var(--rail), var(--night);
  border-radius: 8px;
}

.track .range {
  display: block;
  width: 100%;
  height: 100%;
  min-height: 0;
  margin: 0;
  padding: 0;
  appearance: none;
  cursor: ew-resize;
  background: none;
  touch-action: none;
}
.track .range:disabled { cursor: default; }
.track:has(:disabled) { opacity: 0.5; }

.track .range::-webkit-slider-runnable-track { height: 100%; background: none; }
.track .range::-moz-range-track { background: none; }
.track .range::-moz-range-progress { background: none; }

.track .range::-webkit-slider-thumb {
  width: var(--thumb);
  height: var(--track-height);
  margin: 0;
  appearance: none;
  background: var(--bulb);
  border: 0;
  border-radius: 0;
  outline: none;
  box-shadow: none;
}

.track .range::-moz-range-thumb {
  width: var(--thumb);
  height: var(--track-height);
  background: var(--bulb);
  border: 0;
  border-radius: 0;
  outline: none;
  box-shadow: none;
}

.track .range:focus-visible { border-radius: 8px; outline: 2px solid var(--gold); }

/* The strip runs between the two places where the middle of the thumb stops. */
.track :global(canvas) {
  position: absolute;
  top: var(--strip-top);
  left: calc(var(--thumb) / 2);
  width: calc(100% - var(--thumb));
  height: calc(var(--strip-bottom) - var(--strip-top));
  pointer-events: none;
}
