/* A slider is dragged sideways, so a finger can still scroll past. */
.range { touch-action: pan-y; }

.slider {
  display: grid;
  grid-template-columns: 4.6rem 1fr 4.4rem;
  gap: 8px;
  align-items: center;
  margin: 0;
}
.slider .range { width: 100%; min-width: 0; margin: 0; accent-color: var(--gold); }
.slider span {
  font-variant-numeric: tabular-nums;
  text-align: right;
  color: var(--faint);
}
