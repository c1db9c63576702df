@import "stet/look";

/* Basil on a floury table, with tomato kept for the logo and for trouble. */
@palette { color: #2f6b3c; gray: warm }

:root {
  --radius: 10px;
  --font-heading: "Iowan Old Style", "Palatino Linotype", Palatino, Georgia, serif;
  --background: light-dark(#faf6ee, #151310);
  --tomato: light-dark(#c8401f, #ff8a68);
}

.brand { font-family: var(--font-heading) }
.brand svg { background: #c8401f; color: white }
.account { text-decoration: none }

.front-door { max-width: 27rem; margin-inline: auto; padding: 10vh 1.5rem 2rem }
.front-door > hgroup { display: grid; justify-items: center; margin-bottom: 1.5rem; text-align: center }
.front-door > hgroup svg { width: 3.5rem; height: 3.5rem; color: var(--tomato) }
.front-door .name { font: 700 2rem var(--font-heading); color: var(--foreground) }

.sign-in { width: 100%; max-width: 24rem; margin-inline: auto }
.signed-out { visibility: hidden }
.sign-in-again { width: 26rem; border: 0; background: none; box-shadow: none }
.sign-in-again[open] { display: grid; gap: 1rem }
.sign-in-again > .row { order: -1 }
.sign-in-again::backdrop { background: var(--background) }

.not-started { width: 100%; max-width: 30rem; margin: 6vh auto 0 }
.not-started > svg { width: 2.5rem; height: 2.5rem; color: var(--tomato) }

.panels .list > li { align-items: center; gap: .75rem }
.error-page { margin: 12vh auto 0; padding-inline: 1rem; text-align: center }
.error-page h1 { margin-bottom: 1rem }

.jobs { margin: 0; padding: 0; list-style: none }

/* A station's color, which its jobs share. */
.tone-1 { --tone: var(--tint-1); --tone-ink: var(--ink-1) }
.tone-2 { --tone: var(--tint-2); --tone-ink: var(--ink-2) }
.tone-3 { --tone: var(--tint-3); --tone-ink: var(--ink-3) }
.tone-4 { --tone: var(--tint-4); --tone-ink: var(--ink-4) }
.tone-5 { --tone: var(--tint-5); --tone-ink: var(--ink-5) }
.tone-6 { --tone: var(--tint-6); --tone-ink: var(--ink-6) }

dialog.form-dialog { width: 26rem }
.panels { --gap: 1rem; align-items: start; margin-top: 1rem }
