@import "stet/look";

/* As on a flight deck, amber is a caution and red is a warning. The rest is blue and gray. */
@palette { color: #1f56b0; gray: cool }

:root { --radius: 6px; --night: #0e1d38; --caution: light-dark(#935700, #f5b942) }

.shell > header, .shell > header > nav { background: var(--night) }
.shell > header nav a[aria-current] { background: #ffffff1f }
.alert { max-width: none }
:is(.node, .review, .timeline, .pitch, dialog form) :is(p, ul) { margin: 0 }
.code { font-family: ui-monospace, "DejaVu Sans Mono", monospace; font-size: 0.92em; font-weight: 600; white-space: nowrap }
.person { display: inline-flex; align-items: center; gap: 0.5rem; color: inherit; text-decoration: none }

/* The register */
.stats { margin-bottom: 1.5rem }
.stats > div { position: relative }
.stats a { color: inherit; text-decoration: none }
.stats a::after { content: ""; position: absolute; inset: 0 }
.stats a:hover { text-decoration: underline }
.stats .caution :is(dt, dd) { color: var(--caution) }
.item-name { display: grid; padding-block: 0.375rem; color: inherit; font-weight: 400; text-decoration: none }
.item-name .code { color: var(--primary-text) }

/* An item */
.eyebrow { display: flex; flex-wrap: wrap; align-items: center; gap: 0.25rem 1rem; margin-bottom: 0.375rem }
.eyebrow .code { color: var(--primary-text) }
hgroup, .node { overflow-wrap: anywhere }
.item-columns { display: grid; grid-template-columns: minmax(0, 1fr) 25rem; gap: 1.5rem; align-items: start }
.item-columns h2 { font-size: 1rem }
.people { display: grid; gap: 0.625rem; margin: 0; padding: 0; list-style: none }
.people li { display: flex; align-items: center; gap: 0.625rem }
.people .name { flex: 1 }
.effects li { align-items: baseline }
.effects .end { text-align: end }

.review { display: grid; grid-template-columns: auto minmax(0, 1fr); gap: 0.75rem; align-items: start }
.review > div { display: grid; gap: 0.25rem; padding-top: 0.2rem }
.review.lapsed { color: var(--muted-foreground) }
.review.lapsed .verdict { text-decoration: line-through }
.comment { white-space: pre-wrap; overflow-wrap: anywhere }
.your-turn .row { --gap: 1.5rem }
.your-turn { max-width: none; padding-top: 1rem; border-top: 1px solid var(--border) }

.trace { display: grid; grid-template-columns: 1fr auto 1fr auto 1fr; gap: 0.75rem; align-items: start; padding: 1rem; border-radius: calc(var(--radius) * 1.5); background: var(--muted) }
.trace > div { display: grid; gap: 0.5rem; max-height: 22rem; overflow-y: auto }
.trace > svg { margin-top: 4rem; color: var(--muted-foreground) }
.trace h2 { color: var(--muted-foreground); font-size: 0.75rem; letter-spacing: 0.06em; text-transform: uppercase }
.node { display: grid; gap: 0.25rem; padding: 0.625rem 0.75rem; border: 1px solid var(--border); border-radius: var(--radius); background: var(--card) }
.node.blank { border: 1px dashed var(--input); background: none; color: var(--muted-foreground) }
.node > .row { justify-content: space-between }
.current .node { border-color: var(--primary); box-shadow: inset 3px 0 var(--primary) }

/* My desk */
.desk { display: grid; grid-template-columns: repeat(auto-fit, minmax(min(18rem, 100%), 1fr)); gap: 1rem; align-items: start }
.tray { display: grid; gap: 0.5rem; padding: 1rem; border-radius: calc(var(--radius) * 1.5); background: var(--muted) }
.tray > * { margin: 0 }
.tray h2 { font-size: 1rem }

/* The matrix */
.legend { --gap: 0.5rem 1.25rem }
.legend > span { display: inline-flex; align-items: center; gap: 0.5rem }
.matrix .item-name { width: min(20rem, 36vw) }
.matrix tr > :nth-child(n + 3) { text-align: center; white-space: normal }
.mark { display: inline-grid; place-items: center; width: 1.875rem; height: 1.875rem; border-radius: var(--radius); color: var(--muted-foreground); vertical-align: middle }
.mark-independent { background: light-dark(#dcf5e4, #12351f); color: light-dark(#0b6b31, #6fdc96) }
.mark-wrote_item, .mark-wrote_source { background: color-mix(in srgb, currentColor 14%, transparent) }
.mark.last { background: #f5b942; color: #3b2500 }

/* History */
.timeline { margin: 0; padding: 0 0 0 0.25rem; list-style: none }
.timeline li { position: relative; display: flex; flex-wrap: wrap; justify-content: space-between; gap: 0 1rem; margin: 0; padding: 0 0 0.875rem 1.125rem; border-left: 1px solid var(--border) }
.timeline li:last-child { padding-bottom: 0 }
.timeline li::before { content: ""; position: absolute; top: 0.45rem; left: -4px; width: 7px; height: 7px; border-radius: 50%; background: var(--primary) }
.timeline time { font-size: 0.875em }
.timeline small { flex-basis: 100% }

/* Importing */
.chooser { display: flex; flex-wrap: wrap; align-items: center; justify-content: center; gap: 0.5rem 1rem; padding-block: 1.25rem; overflow-wrap: anywhere }
.chooser button { margin: 0 }
.columns-help dl { align-items: baseline; display: grid; grid-template-columns: auto minmax(0, 1fr); gap: 0.375rem 1.5rem }
.columns-help dd { margin: 0 }
.listing h2 { font-size: 1rem }
@media (width >= 48rem) { .listing tr > :first-child { width: 5rem } .listing tr > :nth-child(2) { width: 11rem } }
@media (width < 48rem) { .listing tbody tr > :first-child::before { content: "Row "; display: inline; font: inherit; color: inherit } }
.listing .wrap, .ignored { overflow-wrap: anywhere }

/* Forms */
.finder { flex: none }
.form { max-width: 42rem }
.pair { display: grid; grid-template-columns: 1fr 1fr; gap: 1rem; align-items: start }
.picker { display: grid; gap: 0.375rem }
input#source { width: 100% }

/* Signing in */
.doorway { display: grid; grid-template-columns: 1fr 1fr; min-height: 100dvh }
.doorway > .stack { place-self: center; width: min(24rem, 100% - 2rem); padding-block: 2rem }
.pitch { display: grid; align-content: center; gap: 1rem; padding: clamp(1.5rem, 6vw, 6rem); background: var(--night); color: #c3d2ec; font-size: 1.25rem }
.wordmark { display: flex; align-items: center; gap: 0.75rem; color: white; font-size: 2.25rem; font-weight: 650 }
.wordmark svg { width: 1.2em; height: 1.2em; color: #f5b942 }
.sign-in { width: 100%; max-width: 24rem; margin-inline: auto }
.signed-out { visibility: hidden }
.sign-in-again { width: 26rem; border: 0; background: none; box-shadow: none }
.sign-in-again[open] { display: grid; gap: 1rem }
.sign-in-again > .row { order: -1 }
.sign-in-again::backdrop { background: var(--background) }
fieldset[name=code] { display: contents }

@media (width < 60rem) {
  .item-columns, .trace { grid-template-columns: minmax(0, 1fr) }
  .item-columns > aside { order: -1 }
  .trace > svg { margin: 0 auto; rotate: 90deg }
}

@media (width < 48rem) {
  .doorway { grid-template: auto 1fr / 1fr }
}
