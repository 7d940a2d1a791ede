@import "stet/look";

@palette { color: #25304f; gray: warm }

main {
  position: fixed;
  inset: 0;
  overflow: hidden;
  background: #f8f2df;
  user-select: none;
  -webkit-user-select: none;
  -webkit-tap-highlight-color: transparent;
}

canvas {
  position: absolute;
  inset: 0;
  width: 100%;
  height: 100%;
  touch-action: none;
}

canvas.holding-sign { cursor: none }

/* The page dips into the spine on the left, and has yellowed round its edges. */
main::after {
  content: "";
  position: absolute;
  inset: 0;
  pointer-events: none;
  background: linear-gradient(90deg, rgb(90 62 25 / 0.34), rgb(90 62 25 / 0.1) 1.2%, transparent 5%);
  box-shadow: inset 0 0 9vmin rgb(150 110 50 / 0.16);
}

/* layout.stet leaves room for these, in one row or in two. */
.controls {
  position: absolute;
  right: 14px;
  bottom: 10px;
  display: grid;
  /* A button keeps its place when its label changes, and the labels shrink if they have to. */
  grid-template-columns: 86fr 62fr 112fr 82fr;
  gap: 6px;
  max-width: 460px;
}

.controls.two-rows {
  grid-template-columns: 112fr 86fr;
  max-width: 250px;
}

.controls button {
  height: 44px;
  min-width: 0;
  padding: 0 5px;
  color: #25304f;
  background: #fcf7e8;
  border: 1.5px solid currentColor;
  border-radius: 90px 6px 80px 7px / 7px 50px 6px 60px;
  box-shadow: 2px 2px 0 rgb(60 62 90 / 0.16);
  cursor: pointer;
}

.controls button:hover { background: #f9e7a8 }

.handwritten {
  height: 23px;
  width: auto;
  min-width: 0;
  fill: none;
  stroke: currentColor;
  stroke-width: 1.9;
  stroke-linecap: round;
  stroke-linejoin: round;
}

@media (max-height: 560px), (max-width: 940px) {
  .handwritten { height: 20px }
}
