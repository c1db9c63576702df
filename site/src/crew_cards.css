.crew { display: grid; grid-template-columns: repeat(auto-fill, minmax(min(15.5rem, 100%), 1fr)); gap: .75rem; margin: 0; padding: 0; list-style: none }

.person { display: flex; flex-direction: column; gap: .75rem; margin: 0; padding: 1rem }
.person.free { border-color: var(--success-mark) }
.person.gone { background: none; border-style: dashed; box-shadow: none; color: var(--muted-foreground) }
.person > header { display: flex; align-items: center; gap: .625rem }
.person > header > div { flex: 1; min-width: 0 }
.person h3 { margin: 0; font: 600 1rem/1.2 var(--font-sans); overflow-wrap: anywhere }
.person h3 .muted { font-weight: 400 }
.leaves { display: block; color: var(--muted-foreground) }

.verdict { display: flex; align-items: center; gap: .5rem; margin: 0; font: 700 1.1875rem/1.2 var(--font-heading) }
.verdict :global(svg) { flex: none; width: 1.375rem; height: 1.375rem }
.free .verdict { color: var(--success) }
.covering { align-self: start }

.turns { display: grid; flex: 1; align-content: start; gap: .25rem; margin: 0; padding: 0; font-size: .875rem; list-style: none }
.turns li { display: flex; align-items: baseline; gap: .5rem; margin: 0; padding-inline-start: .5rem; border-inline-start: 3px solid var(--tone-ink) }
.turns time { flex: none; min-width: 4.4em; color: var(--muted-foreground); font-variant-numeric: tabular-nums }
.turns span { flex: 1; min-width: 0; overflow-wrap: anywhere }
.turns :global(svg) { flex: none; width: .8rem; height: .8rem; color: var(--muted-foreground) }
