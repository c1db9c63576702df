.scroller { padding: 1rem 2.25rem 1rem 0; overflow-x: auto }
.timeline { --label-width: 8rem; position: relative; min-width: 58rem; padding-top: 1.75rem }

.axis { position: absolute; inset: 0 0 0 var(--label-width); pointer-events: none }
.mark { position: absolute; inset-block: 1.4rem 0; border-left: 1px solid var(--border) }
.mark span { position: absolute; bottom: 100%; translate: -50%; color: var(--muted-foreground); font-size: .75rem; white-space: nowrap }
.now { position: absolute; inset-block: 1.4rem 0; border-left: 2px solid var(--tomato) }
.now::before { content: ""; position: absolute; top: -.25rem; left: -5px; width: 8px; height: 8px; border-radius: 50%; background: var(--tomato) }

.lane { display: grid; grid-template-columns: var(--label-width) 1fr }
.track { position: relative }

/* The names stay in view while a phone scrolls sideways. */
.label { position: sticky; z-index: 2; left: 0; align-content: center; padding-inline: 1rem .5rem; overflow: hidden; background: var(--card); text-overflow: ellipsis; white-space: nowrap }

.station-lane { height: 1.375rem; color: var(--muted-foreground); font-size: .75rem }
.in-use { position: absolute; inset-block: 2px; padding-inline: .375rem; overflow: hidden; border-radius: 0 4px 4px 0; background: var(--tone); color: var(--tone-ink); line-height: 1.125rem; text-overflow: ellipsis; white-space: nowrap }
.station-lane .label { grid-area: 1 / 1; padding-inline-end: 2.25rem }
.takes { position: sticky; z-index: 2; left: calc(var(--label-width) - 2.25rem); display: flex; grid-area: 1 / 1; align-items: center; justify-self: end; gap: .125rem; width: 2.25rem; font-weight: 600 }
.takes :global(svg) { width: .75rem; height: .75rem }
:is(.station-lane, .shortage-lane) + .person-lane { margin-top: .75rem }

.shortage-lane { height: 1.625rem; color: var(--destructive); font-size: .75rem; font-weight: 600 }
.shortage { position: absolute; inset-block: 2px; overflow: hidden; border-left: 3px solid var(--destructive); background: var(--destructive-soft); line-height: 1.375rem; text-overflow: ellipsis; white-space: nowrap }
.shortage span { padding-inline: .25rem }

.person-lane { height: 3.25rem }
.person-lane .label { font-weight: 600 }
.bar, .away { position: absolute; inset-block: .25rem; display: flex; align-items: center; overflow: hidden; font-size: .75rem; line-height: 1.15 }
.bar { margin-inline-end: 2px; border-left: 3px solid var(--tone-ink); border-radius: 5px; background: var(--tone); color: var(--tone-ink); font-weight: 550 }
.bar span { display: -webkit-box; padding-inline: .25rem; overflow: hidden; -webkit-box-orient: vertical; -webkit-line-clamp: 2; text-overflow: ellipsis }
.bar.marked { outline: 2px solid var(--foreground); outline-offset: -1px }

.away { right: 0; border-left: 2px solid var(--input); background: repeating-linear-gradient(135deg, var(--secondary) 0 5px, var(--card) 5px 10px); color: var(--muted-foreground) }
.away span { padding-inline: .375rem }
