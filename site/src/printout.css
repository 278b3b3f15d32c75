.printout { display: none }

.printout > div {
  display: flex;
  height: 1.7rem;
  padding-inline: 0.75rem;
  border-bottom: 1px solid var(--rule);
  font-size: 0.875rem;
  break-inside: avoid;
}

.printout > .aisle { padding-inline-start: 1.75rem }
.printout > .bay { padding-inline-start: 2.75rem }

/* Paper would get the first frame of the animation, in which a stamp can't be seen. */
.printout :global(.stamp) { animation: none }

@media print {
  .printout { display: block }
}
