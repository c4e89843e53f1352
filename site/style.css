@import "stet/look";

/* Violet keeps clear of the green, amber and red that say where someone stands. */
@palette { color: #6b3fa0; gray: warm }

:root { --radius: 0.6rem; --font-size: 15px }

/* Signing in */
.doorway { max-width: 28rem; padding-top: 10vh }
.doorway > hgroup { text-align: center }
.doorway .wordmark { display: flex; gap: 0.5rem; align-items: center; justify-content: center; font-size: 2.2rem; font-weight: 700; color: var(--primary-text) }
.languages { gap: 1.25rem }
.doorway .languages { justify-content: center }
.wordmark svg { width: 1em; height: 1em }
.signed-out { visibility: hidden }
.sign-in-again { width: 26rem; border: 0; background: none; box-shadow: none }
.sign-in-again[open] { display: grid; gap: 1rem }
.sign-in-again > .row { order: -1 }
.sign-in-again::backdrop { background: var(--background) }

/* The top bar has to fit a tablet, in Portuguese. */
.brand { white-space: nowrap }
.own-name { max-width: 10rem; overflow: hidden; text-overflow: ellipsis; white-space: nowrap }
@media (width < 72rem) { .own-name { display: none } }
@media (48rem <= width < 62rem) {
  .shell > header nav a { padding-inline: 0.35rem }
  .shell > header nav svg { display: none }
}

/* What several screens share */
.person { display: inline-flex; gap: 0.6rem; align-items: center; color: inherit; font-weight: 500; text-decoration: none }
.empty > .row { margin-top: 1rem; justify-content: center }
td .person { padding-block: 0.2rem }
.with-aside { display: grid; grid-template-columns: minmax(0, 1fr); gap: 2rem; align-items: start; max-width: none }
@media screen and (min-width: 60rem) {
  .with-aside { grid-template-columns: minmax(0, 1fr) 20rem }
  .with-aside > aside { position: sticky; top: 5rem }
}
aside .card button { width: 100%; min-height: 2.75rem }

/* Standings */
.is-qualified { --ink: var(--success); --wash: var(--success-soft) }
.is-to_read { --ink: var(--warning); --wash: var(--warning-soft) }
.is-suspended { --ink: var(--destructive); --wash: var(--destructive-soft) }
.is-untrained { --ink: var(--muted-foreground); --wash: var(--secondary) }
.toned { color: var(--ink); background: var(--wash) }
.verdict { margin-bottom: 1.5rem; display: grid; grid-template-columns: auto 1fr; gap: 0.1rem 1rem; align-items: center; padding: 1rem 1.25rem; border-radius: var(--radius) }
.verdict > svg { grid-row: span 2; width: 2.25rem; height: 2.25rem }
.verdict > strong { font-size: 1.15rem }
.verdict > p { color: var(--foreground) }

/* Steps. They're read at arm's length, and ticked with gloves on. */
.steps { display: grid; gap: 0.5rem; padding: 0; list-style: none }
.step { display: flex; flex-wrap: wrap; gap: 0.6rem 0.9rem; align-items: start; padding: 0.7rem 1rem; border: 1px solid transparent; border-radius: var(--radius); background: var(--muted); break-inside: avoid }
.step.changed { padding-block: 1rem; border-color: var(--border); background: var(--card); box-shadow: inset 4px 0 var(--warning-mark) }
.step.critical-change { box-shadow: inset 4px 0 var(--destructive) }
.step-number { min-width: 1.5rem; font-size: 1.05rem; font-weight: 600; text-align: center; color: var(--muted-foreground) }
.step-body { display: grid; flex: 1 1 14rem; gap: 0.4rem; min-width: 0 }
.step-body > p { margin: 0 }
.step-text { font-size: 1.05rem; overflow-wrap: anywhere }
.step-text > del { color: var(--muted-foreground); background: none }
.step-text > ins { padding-inline: 0.2em; border-radius: 0.25em; font-weight: 700; color: var(--success); background: var(--success-soft) }
.old-text { overflow-wrap: anywhere }
.old-text > del { color: var(--destructive) }
.critical-mark { color: var(--destructive); background: var(--card); box-shadow: inset 0 0 0 1px var(--border) }
.step-tags { display: flex; flex-wrap: wrap; gap: 0.4rem; align-items: center }
.change-added { color: var(--success); background: var(--success-soft) }
.change-reworded, .change-made_critical { color: var(--warning); background: var(--warning-soft) }
.change-moved { color: var(--primary-text); background: var(--selected) }
.tick { margin-inline-start: auto; padding: 0.65rem 0.9rem; border: 1px solid var(--input); border-radius: var(--radius); align-self: center; cursor: pointer }
.tick:has(:checked) { border-color: var(--primary); background: var(--selected) }
.also-watched { display: grid; gap: 0.4rem; min-width: 0 }
.also-watched > .tick { display: grid; grid-template-columns: auto minmax(0, 1fr); gap: 0.25rem 0.6rem; align-items: center; width: 100% }
.also-watched .badge { grid-column: 2; justify-self: start; white-space: normal }
form:has(.also-watched) { overflow-wrap: anywhere }
.reason { display: grid; overflow-wrap: anywhere }

/* A person's stations */
.post-cards { display: grid; grid-template-columns: repeat(auto-fill, minmax(min(19rem, 100%), 1fr)); gap: 1rem; padding: 0; list-style: none }
.post-card { display: flex; flex-direction: column; gap: 0.25rem; border-top: 4px solid var(--ink); overflow-wrap: anywhere }
.post-card > .row { justify-content: space-between }
.post-card > p { display: grid; margin-block: 0.75rem }
.post-card strong { color: var(--ink) }
.post-card > .button { width: 100%; min-height: 2.75rem; margin-top: auto }

/* The board */
.totals { display: grid; grid-template-columns: repeat(auto-fit, minmax(10rem, 1fr)); gap: 0.75rem; margin-bottom: 1.5rem }
.totals > div { padding: 0.9rem 1.1rem; border-radius: var(--radius) }
.totals dt { display: flex; gap: 0.4rem; align-items: center; font-weight: 600; color: inherit }
.totals dd { font-size: 0.85rem; color: var(--muted-foreground) }
.totals .total { font-size: 2rem; font-weight: 700; line-height: 1.25; color: var(--foreground) }
@media screen { .matrix { max-height: calc(100dvh - 8rem) } }
.matrix td:not(:first-child) { padding: 0.25rem; vertical-align: top }
.matrix .station-heading { min-width: 7rem; padding: 0.6rem 0.25rem; text-align: center; white-space: normal; vertical-align: bottom }
.station-heading > * { display: block }
.station-heading > a { font-size: 0.95rem; font-weight: 600; color: var(--foreground); text-decoration: none }
.station-heading > a:hover { text-decoration: underline }
.station-heading > small { font-size: 0.78rem; font-weight: 400 }
.tile { display: flex; gap: 0.4rem; align-items: center; justify-content: center; width: 100%; min-height: 2.4rem; border-radius: calc(var(--radius) * 0.75); font-size: 0.875rem; font-weight: 600; text-decoration: none }
.tile:hover { box-shadow: inset 0 0 0 1.5px currentColor }
.tile.free { color: var(--input) }
.tile.free:hover { color: var(--primary-text) }

/* A procedure's history and crew */
.revision-choice label { display: flex; gap: 0.5rem; align-items: center }
.timeline { padding: 0; list-style: none }
.timeline > li { position: relative; display: grid; gap: 0.1rem; justify-items: start; padding: 0 0 1.25rem 1.25rem; border-inline-start: 2px solid var(--border); overflow-wrap: anywhere }
.timeline > li:last-child { border-color: transparent }
.timeline > li::before { content: ""; position: absolute; top: 0.3rem; left: -7px; width: 12px; height: 12px; border-radius: 50%; background: var(--input) }
.timeline > .compared::before { background: var(--primary) }
@media print { .off-paper { display: none } }

.assign { display: grid; grid-template-columns: minmax(0, 1fr) auto; gap: 0.5rem; align-items: start }

/* The editor */
.step-field { display: flex; flex: 1; flex-wrap: wrap; gap: 0.25rem 0.75rem; align-items: start; justify-content: end; padding-block: 0.2rem }
.step-field textarea { width: 100%; min-height: 0; border-color: var(--border); resize: none }
.step-field > :is(.step-number, .critical-switch) { margin-top: 0.4rem }
.critical-switch:has(:checked) { color: var(--destructive) }
.paste { width: 44rem; max-width: calc(100% - 2rem) }
.paste form { max-width: none }
.paste textarea { min-height: 8rem; max-height: 25vh }
.pasted { gap: 0.25rem }
.pasted > .step { flex-wrap: nowrap; padding: 0.4rem 0.6rem }
.pasted .step-text > del { margin-inline-end: 0.3em; color: var(--destructive); background: var(--destructive-soft) }

/* A draft's review */
.warnings { display: grid; gap: 0.5rem; overflow-wrap: anywhere }
.warnings > ul { display: grid; gap: 0.5rem; margin: 0; padding-inline-start: 1.25rem; color: var(--foreground) }

/* A coming revision */
.coming-notice { flex-wrap: wrap; max-width: none }
.coming-notice > p { flex: 1 1 14rem; max-width: none; margin: 0 }
.ahead-verdict { --gap: 0.25rem; margin-bottom: 1.5rem }
.ahead-verdict > strong { font-size: 1.15rem }
.post-card > .ahead { display: grid; gap: 0.35rem; margin-top: 0.75rem; padding-top: 0.75rem; border-top: 1px dashed var(--input) }
.post-card > .ahead > .button { width: 100%; min-height: 2.75rem }
.station-heading > .ahead { display: grid; margin-top: 0.3rem; padding: 0.25rem; border: 1px dashed currentColor; border-radius: calc(var(--radius) * 0.75); color: var(--primary-text) }
.station-heading > .ahead > small { font-size: 0.78rem; font-weight: 400; color: inherit }
.station-heading > .ahead > .readiness { font-weight: 600 }
.tile.foretold { min-height: 1.9rem; margin-top: 0.2rem; padding-inline: 0.3rem; border: 1px dashed currentColor; font-size: 0.78rem; font-weight: 500; color: var(--ink) }
.coming-badge { white-space: normal }
.timeline .badge { margin-top: 0.2rem; white-space: normal }
