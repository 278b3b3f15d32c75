.orders { display: grid; grid-template-columns: repeat(4, minmax(0, 1fr)); gap: 0.6rem }

header { grid-column: 1 / -1; display: flex; align-items: center; justify-content: space-between }
header > :global(button) { background: var(--paper); box-shadow: 0 0 0 1px #0003 }

.order {
  --across: var(--totes);
  grid-column: span var(--across);
  position: relative;
  display: grid;
  align-content: start;
  gap: 0.35rem;
  padding: 0.55rem 0.6rem;
  border-radius: 8px;
  background: var(--paper);
  box-shadow: 0 1px 3px #0003;
}

.totes { display: grid; grid-template-columns: repeat(var(--across), minmax(0, 1fr)); gap: 0.3rem 1.8rem }

h2 { font-size: 1rem; overflow-wrap: anywhere }

h2 button {
  all: unset;
  display: flex;
  align-items: center;
  justify-content: space-between;
  width: 100%;
  cursor: pointer;
}

h2 button[aria-pressed=false] :global(svg) { opacity: 0.35 }

/* The heading's button covers the whole box. */
h2 button::after { content: ""; position: absolute; inset: 0; border-radius: 8px }
h2 button:hover::after { box-shadow: 0 0 0 2px #22282e66 }
h2 button[aria-pressed=true]::after { box-shadow: 0 0 0 2px var(--ink) }
h2 button:focus-visible::after { outline: 2px solid var(--ring); outline-offset: 3px }

/* The chosen order's box goes under the list, or beside it if there's room. */
:global(.order-list) + .order { grid-column: 1 / -1 }

/* Beside the list, a second row of totes is kept small, so that the floor plan stays in view. */
@container (width >= 44rem) {
  :global(.order-list) + .order { --across: min(var(--totes), 2); grid-column: span 2 }
  :global(.order-list) + .order .totes:has(> :global(:nth-child(3))) { padding-inline: 9%; column-gap: 0.6rem }
}

@container (33rem <= width < 44rem) {
  h2 { font-size: 0.85rem }
  h2 :global(svg) { display: none }
}

@container (width < 33rem) {
  .orders { grid-template-columns: repeat(2, minmax(0, 1fr)) }
  .order { --across: min(var(--totes), 2) }
}
