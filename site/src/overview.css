.mine, .unplaced { padding-bottom: .5rem }
.mine h2, .unplaced h2 { margin: 0 0 .25rem }
.mine > p { margin-bottom: .75rem }

.unplaced { border-color: transparent; background: var(--destructive-soft) }
.unplaced h2 { display: flex; align-items: center; gap: .5rem; color: var(--destructive) }

.released { font: 700 1.25rem var(--font-heading) }

.totals { display: grid; grid-template-columns: repeat(3, 1fr); gap: 1rem; margin-bottom: 1.5rem }
.totals dd { font-size: clamp(1.125rem, 5vw, 1.875rem); white-space: nowrap }
