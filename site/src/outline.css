/* The sheet is paper on a clipboard. */
.route-sheet {
  position: relative;
  display: flex;
  flex-direction: column;
  background: var(--paper);
  border: 7px solid #a57b4f;
  border-radius: 12px;
  box-shadow: 0 2px 8px #0003;
}

.route-sheet::before {
  content: "";
  position: absolute;
  top: -13px;
  left: calc(50% - 3.5rem);
  width: 7rem;
  height: 19px;
  border-radius: 8px 8px 3px 3px;
  background: linear-gradient(#e4e7ea, #98a0a8);
  box-shadow: 0 1px 3px #0006;
}

header { display: flex; align-items: center; padding: 0.5rem 0.4rem 0.25rem 0.75rem }
h2 { margin-inline-end: auto; line-height: 1 }

footer {
  display: grid;
  grid-template-columns: 1fr 6rem;
  align-items: center;
  gap: 0.5rem;
  padding: 0.5rem 0.75rem;
  border-top: 2px solid var(--ink);
  background: var(--paper);
}

.notice { min-height: 2lh; margin: 0; align-content: center; font-size: 0.82rem }
.notice .stamp { display: inline-block; margin-block: -3px }
.detail { display: block }

@media screen and (width > 62rem) {
  .route-sheet { position: sticky; top: 1rem; max-height: max(30rem, 100dvh - 7.5rem) }
}

/* The outline scrolls between its two bars, and leaves some of the page to scroll by. */
@media screen and (width <= 62rem) {
  .route-sheet { max-height: max(20rem, 74svh) }
}

@media (max-width: 30rem) {
  .route-sheet { border-width: 4px }
  h2 { font-size: 1rem }
}

@media print {
  .route-sheet { border: 0; box-shadow: none; print-color-adjust: exact }

  .route-sheet::before, header :global(button), footer { display: none }
  .route-sheet :global(.move-bar) { display: none }
}
