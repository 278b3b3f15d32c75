dl { display: grid; grid-template-columns: 1fr; gap: 0; margin: 0 }
.figure { display: flex; flex-wrap: wrap; align-items: baseline; justify-content: space-between }
dt { font-size: 0.75rem; font-weight: 400; color: var(--faint-ink) }
dd { margin: 0 }
.comparison { white-space: nowrap; font-family: var(--font-heading) }
dd b { font-size: 1.1rem }
.before { color: var(--faint-ink) }

.delta {
  padding: 1px 4px;
  border-radius: 3px;
  color: white;
  font-size: 0.9em;
  font-weight: 700;
  vertical-align: 0.1em;
}

.better { background: var(--good-green) }
.worse { background: var(--stamp-red) }

.totals { --faint-ink: #bfc4c9; display: flex; flex-wrap: wrap; align-items: center; gap: 0 1rem }
.totals > span { width: 5.2rem; font-size: 0.75rem; color: var(--faint-ink) }
.totals dl { display: flex; flex-wrap: wrap; column-gap: 1rem }
.totals .figure { display: block; min-width: 5rem; line-height: 1.2 }
.totals .figure + .figure { min-width: 9.5rem }
.totals dd { font-size: 1.05rem }
.totals dd b { font-size: 1.7rem }

@container (33rem <= width < 44rem) {
  .figure { display: block }
}

@media (max-width: 30rem) {
  .totals > span { width: 100% }
  .totals dd { font-size: 0.9rem }
  .totals dd b { font-size: 1.3rem }
}
