.rewind { display: flex; gap: 6px; align-items: center; }

/* The width is fixed, so that the slider doesn't shift under a finger. */
.reading { display: grid; width: 5.4rem; margin: 0; }
.track { flex: 1; }
.track input { width: 100%; margin: 0; touch-action: none; }
