@import "stet/look";

@palette { color: #f6c453 }

:root {
  --radius: 10px;
  --font-size: 15px;
  --font-heading: "Cooper Black", Rockwell, Georgia, serif;
  --night: #1b0d26;
  --panel: #2a1639;
  --raised: #3c2351;
  --edge: #553670;
  --cream: #fdf0d5;
  --faint: #cdb8dc;
  --gold: #f6c453;
  --upright: #7df0a8;
  --inverted: #ff9ad5;
}

html { background: var(--night); }

body {
  min-height: 100dvh;
  color: var(--cream);
  background: radial-gradient(ellipse at 45% 30%, #38163f, var(--night) 70%) fixed var(--night);
}

main {
  display: grid;
  grid-template:
    "header header header"
    "wardrobe stage science"
    / minmax(215px, max(215px, 32dvh)) auto minmax(330px, max(330px, (100dvh - 510px) * 1.4));
  gap: 12px 18px;
  justify-content: center;
  align-items: start;
  padding: 10px 18px 12px;
  color: inherit;
  background: none;
}

main > header {
  grid-area: header;
  display: flex;
  flex-wrap: wrap;
  gap: 0 16px;
  align-items: baseline;
}
main > header p, .hint { margin: 0; color: var(--faint); }
h1 { margin: 0; font-size: 1.85rem; color: var(--gold); text-shadow: 0 2px 0 #8a2346; }

button { color: var(--cream); background: var(--raised); border-color: var(--edge); }
button:hover { background: var(--edge); }
.segmented { background: var(--panel); }
.segmented button { color: var(--cream); background: none; }
.segmented button[aria-pressed="true"] { color: var(--night); background: var(--gold); }

canvas { display: block; width: 100%; user-select: none; }
#mirror { touch-action: none; }

/* Sliders and things in the side view are dragged sideways, so a finger can still scroll past. */
#side, [type="range"] { touch-action: pan-y; }

/* The mirror is as large as it can be while its tools stay on the screen. */
.stage {
  --spare-height: calc(100dvh - 214px);
  position: sticky;
  top: 8px;
  grid-area: stage;
  display: grid;
  gap: 8px;
  width: clamp(340px, var(--spare-height) * 0.94, 100vw - 630px);
}

/* Under a smaller mirror, the controls for rewinding take two rows. */
@media (height < 715px) {
  .stage { --spare-height: calc(100dvh - 262px); }
}

.booth {
  position: relative;
  overflow: hidden;
  container-type: inline-size;
  border-radius: 14px;
  box-shadow: 0 10px 40px #0008;
}
.booth canvas { cursor: pointer; }
.toolbar {
  display: flex;
  flex-wrap: wrap;
  gap: 6px;
  justify-content: center;
  container-type: inline-size;
}

@container (width < 600px) {
  .toolbar button { padding-inline: 9px; }
}

@container (width < 550px) {
  .toolbar svg { display: none; }
}

/* The six buttons share one row, which leaves room for Rewind. */
@container (width < 430px) {
  .toolbar > * { flex-grow: 1; }
  .toolbar button { flex-grow: 1; min-width: 0; padding-inline: 3px; font-size: 0.85rem; }
}

.rewinder { container-type: inline-size; }
.hint { font-size: 0.9rem; text-align: center; }
.caution { color: var(--gold); }

.science { grid-area: science; display: grid; gap: 10px; }
.panel {
  display: grid;
  gap: 8px;
  padding: 12px 14px;
  background: var(--panel);
  border-radius: 14px;
}
.panel h2 { margin: 0; font-size: 1.05rem; color: var(--gold); }
.panel header { display: flex; align-items: center; justify-content: space-between; }
.panel p { margin: 0; }
#side { border-radius: 8px; cursor: ew-resize; }
.note { font-size: 0.85rem; color: var(--faint); }

.slider {
  display: grid;
  grid-template-columns: 4.6rem 1fr 4.4rem;
  gap: 8px;
  align-items: center;
  margin: 0;
}
.slider input { width: 100%; min-width: 0; margin: 0; accent-color: var(--gold); }
.slider span:last-child {
  font-variant-numeric: tabular-nums;
  text-align: right;
  color: var(--faint);
}

button.primary { color: #fff; background: #cf2a5b; border-color: #cf2a5b; }
button.primary:hover { background: #b81f4d; }
button.freeze[aria-pressed="true"] { color: var(--night); background: #b5e6ff; }

.tricks { display: grid; grid-template-columns: repeat(3, 1fr); gap: 6px; }
.tricks button { padding-inline: 4px; font-size: 0.9rem; }
.tricks button[aria-pressed="true"] { color: var(--night); background: var(--gold); }

/* The keyboard's hand shows only while the keyboard is in use. */
.fingertip {
  position: absolute;
  display: none;
  width: 34px;
  height: 34px;
  border: 3px solid #fff;
  border-radius: 50%;
  box-shadow: 0 0 0 2px var(--night);
  translate: -50% -50%;
  pointer-events: none;
}
#mirror:focus-visible { outline: 3px solid var(--gold); outline-offset: -3px; }
#mirror:focus-visible + .fingertip { display: block; }

main > header > button { margin-left: auto; align-self: center; }
dialog { color: var(--cream); background: var(--panel); }
dialog h2 { color: var(--gold); }

@media (width < 1100px) {
  main {
    grid-template: "header header" "stage science" "wardrobe wardrobe" / auto minmax(310px, 30rem);
  }
  .stage { position: static; width: clamp(340px, var(--spare-height) * 0.94, 100vw - 380px); }
}

@media (width < 740px) {
  main {
    display: flex;
    flex-direction: column;
    gap: 8px;
    align-items: stretch;
    padding: 8px 10px 16px;
  }
  main > header p { display: none; }
  main > header { flex-wrap: nowrap; }
  h1 { font-size: 1.25rem; line-height: 1.1; }
  .stage { display: contents; }
  .booth { width: min(100%, max(300px, 85dvh)); margin-inline: auto; }
}

/* On a tall phone, the mirror stays in view while the rest scrolls under it. */
@media (width < 740px) and (aspect-ratio < 5 / 8) {
  html { scroll-padding-top: 110vw; }
  .booth { position: sticky; top: 0; z-index: 1; }
}

/* On a sideways phone, the mirror stays on the left while the rest scrolls beside it. */
@media (560px <= width < 1100px) and (height < 500px) {
  main {
    --booth-width: min((100dvh - 16px) * 0.94, 100vw - 280px);
    display: flex;
    flex-direction: column;
    gap: 8px;
    align-items: stretch;
    padding: 8px 10px 16px calc(var(--booth-width) + 20px);
  }
  main > header p { display: none; }
  main > header { flex-wrap: nowrap; gap: 6px; align-items: center; }
  h1 { font-size: clamp(0.85rem, 2.5vw, 1.25rem); line-height: 1.1; }
  .stage, .science { display: contents; }
  .booth { position: fixed; top: 8px; left: 10px; width: var(--booth-width); box-shadow: none; }
  .tricks { grid-template-columns: repeat(auto-fit, minmax(max(6rem, 30%), 1fr)); }

  /* Rewind and the hint come after these, so that they can't push the count off the screen. */
  main > header, .toolbar, .counter { order: -1; }
}
