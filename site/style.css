@import "stet/look";

/* As on a flight deck, amber is a caution and red is a warning. The rest is blue and gray. */
@palette { color: #1f56b0; gray: cool }

:root { --radius: 6px; --night: #0e1d38 }

.shell > header { background: var(--night) }
.shell > main { max-width: 84rem }
.code { font-family: ui-monospace, "DejaVu Sans Mono", monospace; font-size: 0.92em; font-weight: 600; white-space: nowrap }
.person { display: inline-flex; align-items: center; gap: 0.5rem; color: inherit; text-decoration: none }

/* Forms */
.form { max-width: 42rem }
.pair { display: grid; grid-template-columns: 1fr 1fr; gap: 1rem; align-items: start }
.picker { display: grid; gap: 0.375rem }

/* Signing in */
.doorway { display: grid; grid-template-columns: 1fr 1fr; min-height: 100dvh }
.doorway > .stack { place-self: center; width: min(24rem, 100% - 2rem); padding-block: 2rem }
.pitch { display: grid; align-content: center; gap: 1rem; padding: clamp(1.5rem, 6vw, 6rem); background: var(--night); color: #c3d2ec; font-size: 1.25rem }
.wordmark { display: flex; align-items: center; gap: 0.75rem; color: white; font-size: 2.25rem; font-weight: 650 }
.wordmark svg { width: 1.2em; height: 1.2em; color: #f5b942 }
.sign-in { width: 100%; max-width: 24rem; margin-inline: auto }
.signed-out { visibility: hidden }
.sign-in-again { width: 26rem; border: 0; background: none; box-shadow: none }
.sign-in-again[open] { display: grid; gap: 1rem }
.sign-in-again > .row { order: -1 }
.sign-in-again::backdrop { background: var(--background) }
fieldset[name=code] { display: contents }

@media (width < 48rem) {
  .doorway { grid-template: auto 1fr / 1fr }
}
