.when { display: flex; flex-wrap: wrap; align-items: center; gap: .5rem }
.when > [aria-pressed=true] { background: var(--foreground); color: var(--background) }
.when > label { display: flex; align-items: center; gap: .5rem; margin-inline-start: .5rem; white-space: nowrap }

.answer { --answer: var(--success); display: flex; flex-wrap: wrap; align-items: center; gap: 1rem; border-color: transparent; background: var(--success-soft) }
.answer.costly { --answer: var(--destructive); background: var(--destructive-soft) }
.answer p { display: flex; flex: 1 1 16rem; align-items: center; gap: .625rem; max-width: none; margin: 0; color: var(--answer); font: 700 1.25rem/1.25 var(--font-heading) }
.answer :global(svg) { flex: none; width: 1.5rem; height: 1.5rem }
