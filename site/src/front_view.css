.booth {
  position: relative;
  overflow: hidden;
  container-type: inline-size;
  border-radius: 14px;
  box-shadow: 0 10px 40px #0008;
}
.booth :global(canvas) { cursor: pointer; touch-action: none; }

/* The keyboard's hand shows only while the keyboard is in use. */
.fingertip {
  position: absolute;
  display: none;
  width: 34px;
  height: 34px;
  border: 3px solid #fff;
  border-radius: 50%;
  box-shadow: 0 0 0 2px var(--night);
  translate: -50% -50%;
  pointer-events: none;
}
:global(#mirror:focus-visible) { outline: 3px solid var(--gold); outline-offset: -3px; }
:global(#mirror:focus-visible) + .fingertip { display: block; }
