/* The page's colors, what its views share, and its layout. A view's own rules are beside it. */
@import "stet/look";

@palette { color: #f6c453 }

:root {
  --radius: 10px;
  --font-size: 15px;
  --font-heading: "Cooper Black", Rockwell, Georgia, serif;
  --night: #1b0d26;
  --panel: #2a1639;
  --raised: #3c2351;
  --edge: #553670;
  --cream: #fdf0d5;
  --faint: #cdb8dc;
  --gold: #f6c453;
  --upright: #7df0a8;
  --inverted: #ff9ad5;
}

html { background: var(--night); }

body {
  min-height: 100dvh;
  color: var(--cream);
  background: radial-gradient(ellipse at 45% 30%, #38163f, var(--night) 70%) fixed var(--night);
}

button { color: var(--cream); background: var(--raised); border-color: var(--edge); }
button:hover { background: var(--edge); }
dialog { color: var(--cream); background: var(--panel); }
dialog h2 { color: var(--gold); }

.panel {
  display: grid;
  gap: 8px;
  padding: 12px 14px;
  background: var(--panel);
  border-radius: 14px;
}
.panel h2 { margin: 0; font-size: 1.05rem; color: var(--gold); }
.panel header { display: flex; align-items: center; justify-content: space-between; }
.panel p { margin: 0; }

main {
  display: grid;
  grid-template:
    "header header header"
    "wardrobe stage science"
    / minmax(215px, max(215px, 32dvh)) auto minmax(330px, max(330px, (100dvh - 510px) * 1.4));
  gap: 12px 18px;
  justify-content: center;
  align-items: start;
  padding: 10px 18px 12px;
  color: inherit;
  background: none;
}

main > header {
  grid-area: header;
  display: flex;
  flex-wrap: wrap;
  gap: 0 16px;
  align-items: baseline;
}
main > header p { margin: 0; color: var(--faint); }
main > header > button { margin-left: auto; align-self: center; }
h1 { margin: 0; font-size: 1.85rem; color: var(--gold); text-shadow: 0 2px 0 #8a2346; }

/* The mirror is as large as it can be while its tools stay on the screen. */
.stage {
  --spare-height: calc(100dvh - 214px);
  position: sticky;
  top: 8px;
  grid-area: stage;
  display: grid;
  gap: 8px;
  width: clamp(340px, var(--spare-height) * 0.94, 100vw - 630px);
}

/* Under a smaller mirror, the controls for rewinding take two rows. */
@media (height < 715px) {
  .stage { --spare-height: calc(100dvh - 262px); }
}

.science { grid-area: science; display: grid; gap: 10px; }

@media (width < 1100px) {
  main {
    grid-template: "header header" "stage science" "wardrobe wardrobe" / auto minmax(310px, 30rem);
  }
  .stage { position: static; width: clamp(340px, var(--spare-height) * 0.94, 100vw - 380px); }
}

/* On a phone, upright or sideways, the page is one column. Naming .stage before .booth lets these
   rules outweigh the booth's own. */
@media (width < 740px), ((560px <= width < 1100px) and (height < 500px)) {
  main {
    display: flex;
    flex-direction: column;
    gap: 8px;
    align-items: stretch;
    padding: 8px 10px 16px;
  }
  main > header p { display: none; }
  main > header { flex-wrap: nowrap; }
  h1 { font-size: 1.25rem; line-height: 1.1; }
  .stage { display: contents; }
  .stage .booth { width: min(100%, max(300px, 85dvh)); margin-inline: auto; }
}

/* On a tall phone, the mirror stays in view while the rest scrolls under it. */
@media (width < 740px) and (aspect-ratio < 5 / 8) {
  html { scroll-padding-top: 110vw; }
  .stage .booth { position: sticky; top: 0; z-index: 1; }
}

/* On a sideways phone, the mirror stays on the left while the rest scrolls beside it. */
@media (560px <= width < 1100px) and (height < 500px) {
  main {
    --booth-width: min((100dvh - 16px) * 0.94, 100vw - 280px);
    padding-left: calc(var(--booth-width) + 20px);
  }
  main > header { gap: 6px; align-items: center; }
  h1 { font-size: clamp(0.85rem, 2.5vw, 1.25rem); }
  .science { display: contents; }
  .stage .booth {
    position: fixed;
    top: 8px;
    left: 10px;
    width: var(--booth-width);
    box-shadow: none;
  }

  /* Rewind and the hint come after these, so that they can't push the count off the screen. */
  main > header, .toolbar, .counter { order: -1; }
}
