@import "stet/look";

@palette { color: #b4431e; gray: warm }

:root {
  color-scheme: light;
  background: #c0763f;
}

main {
  position: fixed;
  inset: 0;
  overflow: hidden;
}

canvas {
  position: absolute;
  inset: 0;
  width: 100%;
  height: 100%;
  touch-action: none;
}
