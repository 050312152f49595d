@import "stet/look";

@palette { color: #3f3d9e; gray: warm }

/* The two auditors are blue and orange, which people with color blindness can tell apart. Each is
   also named by a letter, so nothing depends on color alone. */
:root {
  --font-size: 16px;
  --font-heading: Charter, "Bitstream Charter", "Iowan Old Style", Georgia, serif;
  --first: light-dark(#1458b0, #8dbcfb);
  --second: light-dark(#a04400, #f8b172);
}

.first { --side: var(--first) }
.second { --side: var(--second) }

h1, h2, h3, p, li, dd, figcaption, legend { overflow-wrap: anywhere }

/* The frame */
.brand { font-family: var(--font-heading); flex-shrink: 1; min-width: 0; line-height: 1.1; white-space: normal }
.brand > .logo { width: 1.9rem; height: 1.3rem; flex: none }
.logo circle { fill: var(--side); fill-opacity: .35; stroke: var(--side); stroke-width: 1.5 }
.account { display: flex; align-items: center; gap: .5rem; color: inherit; text-decoration: none }
.skip { position: absolute; z-index: 100; margin: .5rem }
.skip:not(:focus) { clip-path: inset(50%); pointer-events: none }
.columns { --column-width: 18rem }
.short-form { max-width: 28rem }

/* The focus and its ring are kept clear of the bars. The look does that only for a shell that's
   directly in the body, and ours is inside Layout's div. In a narrow window the nav is a bar too. */
:root { --top-bar: calc(var(--control-height) + 1.25rem); --bottom-bar: 0px }
html { scroll-padding-block: calc(var(--top-bar) + 4px) calc(var(--bottom-bar) + 4px) }

@media (width <= 48rem) {
  :root { --top-bar: 3.25rem; --bottom-bar: calc(3.5rem + env(safe-area-inset-bottom)) }
}

.cards { display: grid; grid-template-columns: repeat(auto-fill, minmax(min(19rem, 100%), 1fr)); gap: 1rem; padding: 0; list-style: none }
.cards > .card { position: relative; display: flex; flex-direction: column; gap: .5rem; margin: 0 }
.cards:empty { display: none }

/* Signing in */
.lobby { padding-top: 8vh; text-align: center }
.lobby > .brand { display: flex; justify-content: center; align-items: center; gap: .6rem; color: inherit; font-size: 1.2rem; font-weight: 600; text-decoration: none }
.lobby .card { text-align: start }
.pitch > * { margin-inline: auto }
.pitch h1 { font-size: 2.2rem }
.sign-in { width: 100%; max-width: 24rem; margin-inline: auto }
.signed-out { visibility: hidden }
.sign-in-again { width: 26rem; border: 0; background: none; box-shadow: none }
.sign-in-again[open] { display: grid; gap: 1rem }
.sign-in-again > .row { order: -1 }
.sign-in-again::backdrop { background: var(--background) }

/* The letter of an auditor, or the number of a finding */
.tag { display: inline-block; flex: none; min-width: 1.6em; padding: .05em .4em; border-radius: .35em; background: var(--side, var(--muted-foreground)); color: var(--background); font: 650 .8rem/1.5 var(--font-sans); text-align: center; print-color-adjust: exact }
.prose { max-width: 42rem }
.instructions { max-width: 48rem; padding-inline-start: .9rem; border-inline-start: 3px solid var(--border) }
.typed { white-space: pre-line }
.trail { font-size: .9rem }

/* A link that covers its whole card */
.card-link { color: inherit; text-decoration: none }
.card-link::after { content: ""; position: absolute; inset: 0 }
.card:has(.card-link:hover) { border-color: var(--ring) }

.outcome { margin: 0 }
.round { --gap: .6rem }
.round .row, .round button { max-width: 100% }
.round button { height: auto; min-height: 1.75rem; white-space: normal; overflow-wrap: anywhere }
.empty > .auditors { margin-top: .75rem }
.auditors { display: grid; gap: .35rem; margin: 0; padding: 0; list-style: none }
.auditors > li { display: flex; flex-wrap: wrap; align-items: center; gap: 0 .5rem; margin: 0 }
.auditors svg { margin-inline-end: .2rem }

/* Findings */
.notebook { margin-top: .5rem; display: flex; flex-wrap: wrap; align-items: start; gap: 2rem }
.notebook > :first-child { flex: 2 1 20rem; min-width: 0 }
.notebook > :last-child { flex: 3 1 22rem; min-width: 0 }
label [role=combobox] { width: 100% }
.groups { display: flex; flex-flow: row wrap; gap: .4rem 1.1rem }
.findings { display: grid; grid-template-columns: minmax(0, 1fr); align-content: start; gap: .75rem; margin: 0; padding: 0; list-style: none }
.findings:empty { display: none }
.finding { display: grid; grid-template-columns: minmax(0, 1fr); align-content: start; gap: .45rem; margin: 0; padding: .9rem 1rem }
:is(.finding, .cards > .card) > :is(p, h2, h3), .finding-head > h3 { margin: 0 }
.screenshot-controls { margin-inline-start: -.5rem }
.finding-head { display: flex; align-items: start; gap: .25rem }
.finding-head > h3 { flex: 1 }

.known h3 { font-size: 1rem; font-weight: 600 }

/* Pairing */
.match { display: grid; grid-template-columns: 1fr 1fr; margin: 0; padding: 0 }
.match > .finding + .finding { border-inline-start: 1px solid var(--border) }
.match > footer { grid-column: 1 / -1; display: flex; flex-wrap: wrap; justify-content: center; align-items: center; gap: .5rem; margin: 0; padding: .5rem; border-top: 1px solid var(--border) }

@media (width < 40rem) {
  .match { grid-template-columns: 1fr }
  .match > .finding + .finding { border-inline-start: 0; border-top: 1px dashed var(--border) }
}

/* The ranking */
.stats .warning + .warning { margin-top: .5rem }
.section-cell { display: flex; flex-wrap: wrap; align-items: center; gap: .25rem .5rem; white-space: normal; overflow-wrap: anywhere }
.overlap-cell { display: grid; gap: .2rem; width: 100%; padding-block: .4rem; white-space: normal }
