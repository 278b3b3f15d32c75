main { min-height: 100dvh; background: var(--concrete); color: var(--ink) }

.masthead {
  display: flex;
  flex-wrap: wrap;
  align-items: center;
  justify-content: space-between;
  gap: 0.75rem 2rem;
  padding: 0.7rem max(1.25rem, 50vw - 46.75rem);
  background: var(--ink);
  color: var(--paper);
  border-bottom: 6px solid;
  border-image: repeating-linear-gradient(-45deg, var(--safety-yellow) 0 12px, var(--ink) 12px 24px) 6;
}

hgroup { flex: 1 1 24rem; display: grid; gap: 0 }
h1 { font-size: 1.7rem; color: var(--safety-yellow) }
.goal { grid-area: 2 / 1; margin: 0; color: inherit }
.goal.met { visibility: hidden }

.goal .stamp {
  display: inline-block;
  margin-block: -4px;
  margin-inline-end: 0.3rem;
  color: #86e3ac;
}

.desk {
  display: grid;
  grid-template-columns: 29rem minmax(0, 1fr);
  align-items: start;
  gap: 1.25rem;
  max-width: 96rem;
  margin: auto;
  padding: 1rem 1.25rem;
}

.results {
  container-type: inline-size;
  display: grid;
  grid-template-columns: minmax(0, 1fr);
  gap: 0.75rem;
}

@media (max-width: 62rem) {
  .desk { grid-template-columns: minmax(0, 1fr); padding: 1rem 0.5rem }
}

/* A printout is just the sheet, to hand to a picker. */
@media print {
  main { --paper: white; min-height: 0; background: none }
  .masthead, .results { display: none }
  .desk { display: block; padding: 0 }
}
