.tree {
  min-height: 0;
  padding-bottom: 1px; /* It scrolls by whole pixels, which could fall short of the last line. */
  border: 0;
  border-radius: 0;
  background: none;
}

.tree :global(.tree-row) { border-radius: 0; box-shadow: inset 0 -1px var(--rule) }
.tree :global(.tree-text) { flex: 1; overflow: visible }

.tree :global(.tree-row[aria-selected=true]) {
  background: var(--highlight);
  color: inherit;
  font-weight: inherit;
}

/* Shift alone would frame a line that the keys won't move. */
.tree:not(.is-framed) :global(.is-current[aria-selected=false]:not(.drop-inside)) { outline: none }

/* This looks like the frame that the tree draws round any other heading. */
.drop-frame { position: absolute; inset: 0; border: 2px solid var(--ring); pointer-events: none }
.tree:not(.is-dragging) .drop-frame { display: none }

/* The stamps need the room, and the numbers still show the nesting. */
@media (max-width: 30rem) {
  .tree :global(.tree-row) { --depth: 0 !important; padding-inline-end: 0.25rem }
}

/* The printout takes its place. */
@media print {
  .tree { display: none }
}
