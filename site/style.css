@import "stet/look";

/* Each view's own rules are in the .css file beside it. These are shared. */
@palette { color: #24507a; gray: warm; buttons: ink }

:root {
  --radius: 6px;
  --font-heading: "Avenir Next Condensed", "Arial Narrow", "Liberation Sans Narrow", sans-serif-condensed, sans-serif;
  --font-typed: ui-monospace, Menlo, Consolas, "Liberation Mono", monospace;
  --concrete: #e6e2d9;
  --paper: #fffdf6;
  --rule: #e3ddcb;
  --ink: #22282e;
  --faint-ink: #625f57;
  --stamp-red: #b8261c;
  --good-green: #1c6f43;
  --safety-yellow: #ffc928;
  --highlight: #fff0b8;
}

h1, h2 { margin: 0; text-transform: uppercase; letter-spacing: 0.04em }
h2 { font-size: 1.25rem }

.zone-blue { --zone: #2b62a3; --zone-tint: #d3e2f4 }
.zone-green { --zone: #33734a; --zone-tint: #d5e9d5 }
.zone-amber { --zone: #9c5d08; --zone-tint: #f8e2b8 }

.stamp {
  padding: 2px 6px 1px;
  border: 2px solid;
  border-radius: 4px;
  color: var(--stamp-red);
  font: 700 0.78rem/1.1 var(--font-heading);
  letter-spacing: 0.06em;
  text-transform: uppercase;
  white-space: nowrap;
  rotate: -2deg;
  animation: stamp-down 0.25s ease-in;
}

@keyframes stamp-down {
  from { scale: 1.5; opacity: 0 }
}

@media (prefers-reduced-motion: reduce) {
  * { animation: none !important; transition: none !important }
}
