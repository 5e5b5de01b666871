/* It runs between the two places where the middle of the slider's thumb stops. */
:global(#chart) {
  position: absolute;
  top: 3px;
  left: calc(var(--thumb) / 2);
  width: calc(100% - var(--thumb));
  height: 27px;
  pointer-events: none;
}
