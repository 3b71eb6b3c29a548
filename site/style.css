@import "stet/look";

/* The build works out the page's colors from this one. `stet doc PAGE-PARTS.look` has the other settings, and the classes. */
@palette { color: #1d4e89 }

.sign-in { width: 100%; max-width: 24rem; margin-inline: auto }
.signed-out { visibility: hidden }
.sign-in-again { width: 26rem; border: 0; background: none; box-shadow: none }
.sign-in-again[open] { display: grid; gap: 1rem }
.sign-in-again > .row { order: -1 }
.sign-in-again::backdrop { background: var(--background) }

.lobby { min-height: 100dvh; padding-top: 8vh; background: linear-gradient(var(--selected), var(--background) 70%) }
.masthead { display: grid; justify-items: center; gap: .5rem; padding-inline: 1rem; text-align: center }
.masthead svg { width: 2.5rem; height: 2.5rem; color: var(--primary-text) }
.masthead strong { font-size: 1.75rem; letter-spacing: -.02em }
.alert { max-width: none }
.short-form { max-width: 28rem }

.named { display: inline-flex; align-items: center; gap: .625rem; min-width: 0; vertical-align: middle }
.named .name { font-weight: 500; overflow-wrap: anywhere }
.named small { display: block; font-weight: 400 }

.terms { max-width: 52rem }
.field-grid { display: grid; grid-template-columns: repeat(auto-fit, minmax(min(18rem, 100%), 1fr)); gap: 1rem 1.5rem; align-items: start }
.discipline { display: grid; gap: .375rem }

.meter { height: .5rem; overflow: hidden; border-radius: .25rem; background: var(--accent) }
.meter > div { height: 100%; border-radius: inherit; background: var(--meter, var(--chart-1)) }

.with-aside { display: grid; grid-template-columns: minmax(0, 1fr) 19rem; gap: 2rem; align-items: start }
@media (max-width: 60rem) { .with-aside { grid-template-columns: minmax(0, 1fr) } }

.ground-rules { display: grid; gap: 1rem; padding-top: 1rem }
.ground-rules p { display: flex; gap: .75rem; color: var(--muted-foreground) }
.ground-rules svg { flex: none; margin-top: .2em; color: var(--primary-text) }

.round-status { display: flex; flex-wrap: wrap; gap: 1rem 2.5rem; align-items: center }
.round-status > .stack { flex: 1 1 14rem; --gap: .625rem }

.reasons { padding: 0; list-style: none }
.reasons li { display: flex; flex-wrap: wrap; gap: .5rem 1rem; align-items: center; padding-block: .625rem }
.reasons li + li { border-top: 1px solid var(--border) }
.reasons .named { width: 14rem }
.reasons p { flex: 1 1 16rem; margin: 0 }
.reason { white-space: pre-line; overflow-wrap: anywhere }

.own-award { display: flex; gap: 1.25rem; align-items: center; border-color: transparent; background: var(--warning-soft) }
.own-award > svg { flex: none; width: 3.5rem; height: 3.5rem; stroke-width: 1.25; color: var(--warning) }
.own-award strong { font-size: clamp(1.75rem, 6vw, 3rem); line-height: 1.25; letter-spacing: -.03em }
.own-points li { align-items: center }

.share { display: grid; grid-template-columns: minmax(10rem, 1fr) 3rem; gap: .75rem; align-items: center }
.awards-total { max-width: none; text-align: end }

/* On paper a table can't scroll, so its other columns give way before a name is squeezed. */
@media print {
  td .named { min-width: 10rem }
  .share { grid-template-columns: minmax(0, 1fr) 3rem }
  td .payment { white-space: normal }
}

/* A deal's heading, which is the same deep blue in light and dark. */
.sky { position: relative; overflow: hidden; background: linear-gradient(120deg, #0d2547, #1d4e89 70%, #2a68ad); color: #fff; --foreground: #fff; --muted-foreground: #c9daf2; --border: #ffffff40; overflow-wrap: anywhere; print-color-adjust: exact }
.sky p { color: var(--muted-foreground) }
.sky > svg { position: absolute; inset-inline-end: 1rem; top: 1rem; width: 5rem; height: 5rem; stroke-width: .75; opacity: .25 }

.open-rounds { display: grid; grid-template-columns: repeat(auto-fill, minmax(min(19rem, 100%), 1fr)); gap: 1rem }
.round-card { display: grid; grid-template-rows: 1fr auto; overflow: hidden; padding: 0; color: inherit; text-decoration: none }
.round-card:hover { box-shadow: 0 .25rem 1rem #0d254733 }
.round-card > div { padding: 1rem 1.25rem }
.round-card h3 { font-size: 1.125rem }
.round-card .pool { margin-top: 1rem }
.round-card strong { font-size: 1.5rem; color: var(--foreground) }

.banner { display: grid; gap: 1.25rem; margin-bottom: 1.5rem; padding: clamp(1rem, 3vw, 1.75rem); border-radius: calc(var(--radius) * 1.5) }
.banner .stats { display: flex; margin: 0; flex-wrap: wrap; gap: .75rem clamp(1.25rem, 4vw, 3.5rem) }
.banner .stats > div { display: block; padding: 0; border: 0 }
.banner .corrected { margin: 0 }
.banner dd { font-size: clamp(1.125rem, 2.5vw, 1.625rem) }
.banner > svg { inset-inline-end: 3%; width: 12%; min-width: 3rem; height: auto; stroke-width: .5 }

.pair-history { display: grid; grid-template-columns: repeat(auto-fill, minmax(min(28rem, 100%), 1fr)); gap: 1rem; padding: 0; list-style: none; --meter: var(--warning-mark) }
.pair-history li { margin: 0; gap: .75rem }
.pair-history .row { gap: .5rem 1rem }
.times strong { font-size: 1.5rem }

.own-award .payment { margin-top: .5rem; background: var(--background) }

.sources { display: flex; flex-wrap: wrap; gap: .125rem 1.25rem; margin: 0; padding: 0; list-style: none; overflow-wrap: anywhere }
.sources li { margin: 0 }
@media screen { .sources { max-height: 4.5rem; overflow-y: auto } }
.history p { margin: 0 }
h1 .badge { vertical-align: middle }
.choices { align-items: start }
.choices td small { display: block }
