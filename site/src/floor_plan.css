.floor {
  --old-walk: #c0c7cf;
  border-radius: 8px;
  background: var(--paper);
  box-shadow: 0 1px 3px #0003;
  overflow: hidden;
}

header {
  display: flex;
  flex-wrap: wrap;
  align-items: center;
  gap: 0.4rem 1rem;
  padding: 0.55rem 0.75rem;
}

h2 { margin-inline-end: auto; font-size: 1.1rem; overflow-wrap: anywhere }
header button { min-width: 5.5rem }

.keys { display: flex; gap: 1rem }
.key { display: flex; align-items: center; gap: 0.4rem; font-size: 0.8rem }
.key::before { content: ""; width: 1.5rem; border-radius: 1rem }
.key-before::before { height: 10px; background: var(--old-walk) }
.key-now::before { height: 3px; background: var(--ink) }

svg { display: block; width: 100%; background: #efece3 }
text { fill: var(--ink); font-size: 12px; text-anchor: middle }
.caption { fill: var(--faint-ink); font-size: 11px }
.scale { fill: none; stroke: var(--faint-ink) }
.lanes { stroke: var(--paper); stroke-width: 22; stroke-linecap: square }

.sign rect { fill: var(--zone); transition: fill 0.3s }
.dock rect, .stop path { fill: var(--ink) }
.stop.crushed path { fill: var(--stamp-red) }
.sign text, .dock text, .stop text { fill: white; font-size: 13px; font-weight: 700 }

.rack { cursor: pointer }

.rack rect {
  fill: var(--zone-tint);
  fill-opacity: 0.45;
  stroke: var(--zone);
  stroke-opacity: 0.3;
  transition: fill 0.3s;
}

.rack text { fill: var(--faint-ink) }
.rack .stock { opacity: 0.4 }
.rack .code { font-weight: 700 }
.rack.wanted rect { fill-opacity: 1; stroke-opacity: 1; stroke-width: 2 }
.rack.wanted text { fill: var(--ink); font-weight: 700 }
.rack.wanted .stock { opacity: 1 }

.rack.selected rect {
  outline: 2.5px solid var(--safety-yellow);
  outline-offset: 1px;
  border-radius: 3px;
}

polyline { fill: none; stroke-linejoin: round; stroke-linecap: round }
.walk-before { stroke: var(--old-walk); stroke-width: 12 }
.walk-now { stroke: var(--ink); stroke-width: 3 }

.picker circle { fill: var(--safety-yellow); stroke: var(--ink); stroke-width: 2 }
.picker path { fill: var(--ink) }

@container (width < 38rem) {
  .keys { order: 1; width: 100% }
}

/* On a phone the goods' names would be too small to read, so the codes grow to fill the racks. */
@container (width < 34rem) {
  .rack text:not(.code), .caption, .scale { display: none }
  .rack .code { font-size: 24px; translate: 0 10px }
  .rack .stock { translate: 0 14px }
  .sign text, .dock text { font-size: 16px }
  .stop > * { scale: 1.5 }
}
