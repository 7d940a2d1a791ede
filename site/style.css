@import "stet/look";

@palette { color: #25304f; gray: warm }

main {
  position: fixed;
  inset: 0;
  overflow: hidden;
  background: #f8f2df;
  user-select: none;
  -webkit-user-select: none;
  -webkit-tap-highlight-color: transparent;
}

canvas {
  position: absolute;
  inset: 0;
  width: 100%;
  height: 100%;
  touch-action: none;
}

canvas.holding-sign { cursor: none }

/* The page dips into the spine on the left, and has yellowed round its edges. */
main::after {
  content: "";
  position: absolute;
  inset: 0;
  pointer-events: none;
  background: linear-gradient(90deg, rgb(90 62 25 / 0.34), rgb(90 62 25 / 0.1) 1.2%, transparent 5%);
  box-shadow: inset 0 0 9vmin rgb(150 110 50 / 0.16);
}

/* layout.stet leaves room for this row. */
.controls {
  position: absolute;
  right: 14px;
  bottom: 10px;
  display: flex;
  gap: 10px;
}

.controls button {
  height: 44px;
  padding: 0 12px;
  color: #25304f;
  background: #fcf7e8;
  border: 1.5px solid currentColor;
  border-radius: 90px 6px 80px 7px / 7px 50px 6px 60px;
  box-shadow: 2px 2px 0 rgb(60 62 90 / 0.16);
  cursor: pointer;
}

.controls button:hover { background: #f9e7a8 }

.handwritten {
  height: 23px;
  width: auto;
  fill: none;
  stroke: currentColor;
  stroke-width: 1.9;
  stroke-linecap: round;
  stroke-linejoin: round;
}

@media (max-height: 560px), (max-width: 940px) {
  .controls button { padding: 0 9px }
  .handwritten { height: 20px }
}
