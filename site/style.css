@import "stet/look";

@palette { color: #25304f; gray: warm }

main {
  position: fixed;
  inset: 0;
  overflow: hidden;
  background: #f8f2df;
  user-select: none;
  -webkit-user-select: none;
  -webkit-tap-highlight-color: transparent;
}

canvas {
  position: absolute;
  inset: 0;
  width: 100%;
  height: 100%;
  touch-action: none;
}
