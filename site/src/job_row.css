.job { display: flex; align-items: center; gap: .75rem; padding-block: .625rem }
.job + .job { border-top: 1px solid var(--border) }

/* The box is large enough for a wet thumb. */
.job > input { flex: none; width: 1.5rem; height: 1.5rem; margin: 0 }

.what { flex: 1; min-width: 0; overflow-wrap: anywhere }
.what p { margin: 0 }
.job-name { font-weight: 550 }
.length, .usual { display: inline-block; font-size: .85em }
.done .job-name { color: var(--muted-foreground); font-weight: 400; text-decoration: line-through }

.job-status { display: block; color: var(--muted-foreground) }
.job-status :global(svg) { display: inline; width: .9em; height: .9em; margin-inline-end: .25em; vertical-align: -.1em }

.buttons { display: flex; flex: none; align-items: center; gap: .25rem }
