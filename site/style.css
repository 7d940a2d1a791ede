@import "stet/look";

@palette { color: #25304f; gray: warm }

main {
  position: fixed;
  inset: 0;
  overflow: hidden;
  background: #f8f2df;
  user-select: none;
  -webkit-user-select: none;
  -webkit-tap-highlight-color: transparent;
}

/* These only hold the focus so that no button does. */
#page, #sheet { outline: none }

canvas {
  position: absolute;
  inset: 0;
  width: 100%;
  height: 100%;
  /* One finger leads the buses. Two are the browser's, or an enlarged page could never shrink. */
  touch-action: pinch-zoom;
}

canvas.holding-sign { cursor: none }

/* The page dips into the spine on the left, and has yellowed round its edges. */
main::after {
  content: "";
  position: absolute;
  inset: 0;
  pointer-events: none;
  background: linear-gradient(90deg, rgb(90 62 25 / 0.34), rgb(90 62 25 / 0.1) 1.2%, transparent 5%);
  box-shadow: inset 0 0 9vmin rgb(150 110 50 / 0.16);
}

/* layout.stet leaves room for these, in one row or in two. */
.controls {
  position: absolute;
  right: 14px;
  bottom: 10px;
  display: grid;
  /* A button keeps its place when its label changes, and the labels shrink if they have to. */
  grid-template-columns: 86fr 62fr 112fr 82fr;
  gap: 6px;
  max-width: 460px;
}

.controls.two-rows {
  grid-template-columns: 112fr 86fr;
  max-width: 250px;
}

button {
  height: 44px;
  min-width: 0;
  padding: 0 5px;
  color: #25304f;
  background: #fcf7e8;
  border: 1.5px solid currentColor;
  border-radius: 90px 6px 80px 7px / 7px 50px 6px 60px;
  box-shadow: 2px 2px 0 rgb(60 62 90 / 0.16);
  cursor: pointer;
}

button:hover { background: #f9e7a8 }

.handwritten {
  height: 23px;
  width: auto;
  min-width: 0;
  fill: none;
  stroke: currentColor;
  stroke-width: 1.9;
  stroke-linecap: round;
  stroke-linejoin: round;
}

.words {
  display: inline-flex;
  flex-wrap: wrap;
  position: relative;
  column-gap: 3px;
  vertical-align: middle;
}

.loose-sheet {
  display: flex;
  flex-direction: column;
  gap: 6px;
  width: min(720px, 100vw - 12px);
  max-width: none;
  max-height: calc(100dvh - clamp(12px, 12dvh - 32px, 80px));
  padding: clamp(8px, 2.6vmin, 22px) clamp(6px, 2.6vmin, 28px);
  color: #25304f;
  background: #fffcf2;
  border: 0;
  border-radius: 2px 5px 3px 14px;
  box-shadow: 3px 6px 18px rgb(60 45 20 / 0.4);
}

.loose-sheet::backdrop { background: rgb(90 62 25 / 0.2); backdrop-filter: none }
.loose-sheet > * { flex: none; margin: 0 }
.loose-sheet header { display: flex; align-items: center; gap: 8px }
.loose-sheet h2 { margin: 0 auto 0 0; border-bottom: 2px solid #bf3b2f }
.loose-sheet h2 .handwritten { height: 36px; stroke-width: 1.5 }
.loose-sheet button { padding: 0 12px }
.loose-sheet ul { display: flex; flex-wrap: wrap; gap: 0 22px; padding: 0; list-style: none }
.loose-sheet li { margin: 0 }
.loose-sheet .legend { color: #5f5b57 }
.loose-sheet .unkept { color: #bf3b2f }

.question { color: #25304f; background: #fffcf2; border-radius: 2px 5px 3px 14px }
.question h2 .handwritten { height: 30px }
.question footer { display: flex; flex-wrap: wrap; justify-content: end; gap: 8px }
.question button { padding: 0 12px }
.question .erase { color: #bf3b2f }

/* Only the rows scroll, under their headings. */
.loose-sheet .trials { flex: initial; min-height: 80px; border: 0; background: none }
.trials :is(th, td) {
  height: auto;
  padding: 4px 2px;
  color: inherit;
  text-align: center;
  background: #fffcf2;
  border-color: rgb(84 140 170 / 0.35);
}

.trials tr { --row-background: #fffcf2 }
.trials .words { justify-content: center }

@media (max-height: 560px), (max-width: 940px) {
  .handwritten { height: 20px }
}

@media (max-width: 380px) {
  .trials .handwritten { height: 17px }
}
