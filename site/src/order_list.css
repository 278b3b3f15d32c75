.order-list { --row-background: var(--paper); grid-column: span 2; position: relative; min-height: 17.5rem }

/* The list is as tall as the box beside it, and scrolls. */
.order-list > :global(*) {
  position: absolute;
  inset: 0;
  margin: 0;
  padding: 0;
  scroll-padding-block: 3rem 1rem;
  border: 0;
  border-radius: 8px;
  background: var(--paper);
  box-shadow: 0 1px 3px #0003;
}

/* A table would lay out all 200 rows after each move. As grids, those out of view are skipped. */
.order-list :global(:is(table, thead, tbody)) { display: block }
.order-list :global(thead) { position: sticky; top: 0; z-index: 1 }
.order-list :global(tr) { display: grid; grid-template-columns: minmax(0, 1fr) 5.5rem 8rem }
.order-list :global(tbody tr) { content-visibility: auto; contain-intrinsic-size: auto 2.25rem; position: relative }

.order-list :global(:is(th, td)) {
  align-content: center;
  width: auto;
  min-width: 0;
  height: auto;
  min-height: 2.25rem;
  padding: 0.25rem 0.5rem;
}

.order-list :global(tr:has(:checked)) { --row-background: var(--highlight) }

label { display: flex; align-items: center; gap: 0.4rem; font-weight: 600; overflow-wrap: anywhere }
input { flex: none }

/* The label covers its whole row. */
label::after { content: ""; position: absolute; inset: 0; cursor: pointer }

@container (width < 44rem) {
  .order-list { grid-column: 1 / -1; min-height: 14rem }
}
