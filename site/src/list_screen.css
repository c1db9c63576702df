.stations { columns: 26rem; column-gap: 1rem }

.station { margin: 0 0 1rem; padding-bottom: .5rem; border-top: 4px solid var(--tone-ink); break-inside: avoid }
.station > header { display: flex; flex-wrap: wrap; align-items: center; gap: .25rem .5rem; margin-bottom: .25rem }
.station h2 { flex: 1; margin: 0; overflow-wrap: anywhere }
.headcount { display: block }
.add-job { margin-inline-start: -.5rem; color: var(--muted-foreground) }
