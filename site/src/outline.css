/* The sheet is paper on a clipboard. */
.route-sheet {
  position: relative;
  display: flex;
  flex-direction: column;
  background: var(--paper);
  border: 7px solid #a57b4f;
  border-radius: 12px;
  box-shadow: 0 2px 8px #0003;
}

.route-sheet::before {
  content: "";
  position: absolute;
  top: -13px;
  left: calc(50% - 3.5rem);
  width: 7rem;
  height: 19px;
  border-radius: 8px 8px 3px 3px;
  background: linear-gradient(#e4e7ea, #98a0a8);
  box-shadow: 0 1px 3px #0006;
}

header { display: flex; align-items: center; padding: 0.5rem 0.4rem 0.25rem 0.75rem }
h2 { margin-inline-end: auto; line-height: 1 }

.route-sheet :global(.tree) {
  min-height: 0;
  padding-bottom: 1px; /* It scrolls by whole pixels, which could fall short of the last line. */
  border: 0;
  border-radius: 0;
  background: none;
}

.route-sheet :global(.tree-row) { border-radius: 0; box-shadow: inset 0 -1px var(--rule) }
.route-sheet :global(.tree-text) { flex: 1; overflow: visible }

.route-sheet :global(.tree-row[aria-selected=true]) {
  background: var(--highlight);
  color: inherit;
  font-weight: inherit;
}

/* Shift alone would frame a line that the keys won't move. */
.tree:not(.is-framed) :global(.is-current[aria-selected=false]:not(.drop-inside)) { outline: none }

/* This looks like the frame that the tree draws round any other heading. */
.drop-frame { position: absolute; inset: 0; border: 2px solid var(--ring); pointer-events: none }
.tree:not(.is-dragging) .drop-frame { display: none }

footer {
  display: grid;
  grid-template-columns: 1fr 6rem;
  align-items: center;
  gap: 0.5rem;
  padding: 0.5rem 0.75rem;
  border-top: 2px solid var(--ink);
  background: var(--paper);
}

.notice { min-height: 2lh; margin: 0; align-content: center; font-size: 0.82rem }
.notice .stamp { display: inline-block; margin-block: -3px }
.detail { display: block }

@media screen and (width > 62rem) {
  .route-sheet { position: sticky; top: 1rem; max-height: max(30rem, 100dvh - 7.5rem) }
}

/* The outline scrolls between its two bars, and leaves some of the page to scroll by. */
@media screen and (width <= 62rem) {
  .route-sheet { max-height: max(20rem, 74svh) }
}

@media (max-width: 30rem) {
  .route-sheet { border-width: 4px }
  h2 { font-size: 1rem }

  /* The stamps need the room, and the numbers still show the nesting. */
  .route-sheet :global(.tree-row) { --depth: 0 !important; padding-inline-end: 0.25rem }
}

@media print {
  .route-sheet { border: 0; box-shadow: none; print-color-adjust: exact }

  .route-sheet::before, header :global(button), footer { display: none }
  .route-sheet :global(.move-bar), .route-sheet :global(.tree) { display: none }
}
