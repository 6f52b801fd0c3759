@import "stet/look";

@palette { color: #f2a93b; gray: warm }

/* The styles that the views share. Each view's own are beside it, in src/views/. */
:root {
  --night: #120c0a;
  --wood: #241712;
  --edge: #473126;
  --cream: #f6e8cd;
  --dim: #b39c83;
  --amber: #ffc566;
  --ember: #ff9478;
  --spark: #8fe3ff;
  --rose: #ff9db8;
  --claret: #a31545;
  --leaf: #b9dc93;
  --paper: #f0e2c4;
  --ink: #2b1706;
  --font-heading: "Iowan Old Style", "Palatino Linotype", Palatino, Georgia, "Liberation Serif", serif;
  --font-type: ui-monospace, "SF Mono", Menlo, Consolas, "DejaVu Sans Mono", monospace;
  color-scheme: dark;
  /* Everything grows together on a large screen. */
  font-size: clamp(100%, min(1.95vh, 1.3vw), 160%);
}

body {
  margin: 0;
  background: var(--night);
  color: var(--cream);
}

dialog {
  font-size: 0.95rem;
  border: 1px solid var(--edge);
  background: var(--wood);
  color: var(--cream);
}

dialog::backdrop {
  background: #070403b3;
}

button {
  touch-action: manipulation;
}

@media (prefers-reduced-motion: reduce) {
  *, *::before, *::after {
    animation-duration: 0s !important;
    animation-delay: 0s !important;
    transition-duration: 0s !important;
  }
}

/* With forced colors, the browser drops the page's backgrounds. So whatever is lit is filled with
   --mark instead, and has its letter in --ground. A selected ticket or night has its own pair. */
@media (forced-colors: active) {
  :root {
    --ground: Canvas;
    --mark: CanvasText;
  }
}
