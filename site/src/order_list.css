.order-list { --row-background: var(--paper); grid-column: span 2; position: relative; min-height: 17.5rem }

/* The list is as tall as the box beside it, and scrolls. */
.order-list > :global(*) {
  position: absolute;
  inset: 0;
  margin: 0;
  padding: 0;
  scroll-padding-block: 3rem 1rem;
  border: 0;
  border-radius: 8px;
  background: var(--paper);
  box-shadow: 0 1px 3px #0003;
}

.order-list :global(:is(th, td)) { min-width: 0; height: 2.25rem; padding: 0.25rem 0.5rem }
.order-list :global(tbody tr) { position: relative }
.order-list :global(tr:has(:checked)) { --row-background: var(--highlight) }

label { display: flex; align-items: center; gap: 0.4rem; font-weight: 600; overflow-wrap: anywhere }
input { flex: none }

/* The label covers its whole row. */
label::after { content: ""; position: absolute; inset: 0; cursor: pointer }

@container (width < 44rem) {
  .order-list { grid-column: 1 / -1; min-height: 14rem }
}
