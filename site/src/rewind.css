.rewind { display: flex; gap: 6px; align-items: center; }
.reading { display: grid; margin: 0; }
.track { flex: 1; }
.track input { width: 100%; margin: 0; touch-action: none; }
