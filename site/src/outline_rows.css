.line {
  display: flex;
  flex: 1;
  align-items: center;
  gap: 0.45rem;
  min-width: 0;
  white-space: nowrap;
}

.line-number { font: 0.75rem var(--font-typed); color: var(--faint-ink) }
.bay-code { font: 700 0.85rem var(--font-typed) }

.zone-name {
  padding: 1px 0.6rem;
  border-radius: 3px;
  background: var(--zone);
  color: white;
  font: 700 0.95rem/1.25 var(--font-heading);
  letter-spacing: 0.08em;
  text-transform: uppercase;
}

.direction { font-size: 0.78rem; font-style: italic; color: var(--faint-ink) }
.direction.turned { color: var(--primary-text); font-weight: 600 }

.handling {
  padding: 0 0.35rem;
  border: 1px solid;
  border-radius: 1rem;
  font-size: 0.68rem;
  line-height: 1.35;
}

.is-fragile { border-style: dashed; color: var(--faint-ink) }
.is-heavy { border-color: transparent; background: #4b535b; color: white }

.stamp { margin-inline-start: auto }

/* Real orders can put eight bays on one stamp, which may then take two lines. */
.stamp.long { text-align: center; white-space: normal; text-wrap: balance; rotate: -1deg }

/* The sheet is narrow in a small window, and beside the orders in a large one. */
@media (width < 37rem), screen and (width > 62rem) {
  .stamp.long { padding: 1px 3px 0; font-size: 0.68rem; line-height: 1; letter-spacing: 0 }
}

.grip { display: flex; margin-inline-start: auto; color: #a9a392; cursor: grab }
.stamp + .grip { margin-inline-start: 0 }

@media print, (max-width: 30rem) {
  .grip { display: none }
}

@media (max-width: 30rem) {
  .line { gap: 0.3rem }
  .handling:has(~ .long) { display: none }

  .stamp {
    padding-inline: 3px;
    font-size: 0.68rem;
    letter-spacing: 0;
    text-align: center;
    white-space: normal;
  }
}
