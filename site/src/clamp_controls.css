.eyelet {
  position: absolute;
  left: 0.6%;
  display: flex;
  flex-direction: row-reverse;
  gap: 2px;
  align-items: center;
  width: 22%;
  translate: 0 -50%;
}

.eyelet button {
  display: grid;
  flex: none;
  place-content: center;
  width: 26px;
  height: 26px;
  min-height: 0;
  padding: 0;
  color: var(--night);
  background: var(--cream);
  border-radius: 50%;
  box-shadow: 0 0 0 2px var(--night);
}

.eyelet button[aria-pressed="true"] { background: var(--gold); }

.screw {
  display: grid;
  flex: 1;
  min-width: 0;
  padding: 1px 5px;
  text-align: center;
  background: #1b0d26dd;
  border-radius: 8px;
}
.screw small { font-size: 0.7rem; line-height: 1.2; white-space: nowrap; color: var(--cream); }
.screw :global(input) { width: 100%; min-width: 0; height: 20px; min-height: 0; margin: 0; }
