.move-bar {
  display: flex;
  flex-wrap: wrap;
  align-items: center;
  gap: 0.3rem;
  padding: 0.4rem 0.75rem;
  background: var(--highlight);
  border-block: 2px solid var(--ink);
}

.move-bar > :global(button) { background: var(--paper); box-shadow: 0 0 0 1px #0003 }

b { min-width: 5.2rem }
b::first-letter { text-transform: uppercase }

@media (max-width: 30rem) {
  .move-bar { padding-inline: 0.5rem }
  .move-bar :global(button svg) { display: none }
  .move-bar > :global(button) { padding-inline: 0.5rem }
  b { min-width: 3.5rem; font-size: 0.875rem }
}
