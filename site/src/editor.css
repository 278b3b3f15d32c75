:global(dialog.editor) {
  width: min(52rem, 100vw - 1rem);
  max-width: none;
  background: var(--paper);
}

form { display: grid; grid-template-columns: minmax(0, 1fr); gap: 0.6rem; max-width: none }
p { margin: 0 }
code { white-space: nowrap }

/* The text grows to its full size, and scrolls in this box along with its line numbers. */
.numbered {
  --bad-line-top: calc(0.5rem + (var(--bad-line) - 1) * 1.5rem);
  display: grid;
  grid-template: minmax(max-content, 1fr) / auto minmax(max-content, 1fr);
  height: min(20rem, 40dvh);
  overflow: auto;
  scroll-padding-inline-start: 4rem;
  border: 1px solid var(--faint-ink);
  border-radius: var(--radius);
  font: 1rem/1.5rem var(--font-typed);
}

.numbered:focus-within { outline: 2px solid var(--ring); outline-offset: 1px }
.numbered > * { padding: 0.5rem; font: inherit; white-space: pre }

.numbers {
  position: sticky;
  inset-inline-start: 0;
  background: var(--concrete);
  color: var(--faint-ink);
  text-align: end;
}

textarea { max-width: none; max-height: none; border: 0; outline: 0; box-shadow: none; resize: none }

/* A refused line has its number covered by a red one, and a band behind its text. */
mark {
  position: absolute;
  inset: var(--bad-line-top) 0 auto;
  padding: 0 0.5rem;
  scroll-margin-block: 3rem;
  border-radius: 0;
  background: var(--stamp-red);
  color: white;
}

textarea[aria-invalid=true] {
  background: linear-gradient(#fbd9d4, #fbd9d4) 0 var(--bad-line-top) / 100% 1.5rem no-repeat white;
}

[role=alert] { color: var(--stamp-red); font-weight: 600; overflow-wrap: anywhere }
.stamp { display: inline-block }
.samples { margin-inline-end: auto }

/* A phone's clipboard only has room for the icon. */
@media (max-width: 30rem) {
  .edit-sheet { aspect-ratio: 1; padding: 0 }
  .edit-sheet span { display: none }
}

@media print {
  :global(dialog.editor) { display: none }
}
