.mine, .unplaced { padding-bottom: .5rem }
.mine h2, .unplaced h2 { margin: 0 0 .25rem }
.mine > p { margin-bottom: .75rem }

.unplaced { border-color: transparent; background: var(--destructive-soft) }
.unplaced h2 { display: flex; align-items: center; gap: .5rem; color: var(--destructive) }

.released { font: 700 1.25rem var(--font-heading) }
