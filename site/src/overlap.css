.overlap { display: grid; grid-template-columns: repeat(auto-fit, minmax(min(18rem, 100%), 1fr)); gap: 1.5rem 2.5rem; align-items: center; padding: 1.5rem }
.overlap > .stack { --gap: .7rem }
.verdict { font-size: 1.9rem; line-height: 1.15 }
.summary { font-size: 1.1rem }
.working { font-variant-numeric: tabular-nums }

figure { margin: 0 }
figcaption { justify-content: center; margin-top: .6rem; color: var(--foreground) }
svg { display: block; width: 100%; max-width: 25rem; margin-inline: auto }
rect { fill: var(--muted); stroke: var(--input); stroke-dasharray: 5 4 }
circle { fill: var(--side); fill-opacity: .17; stroke: var(--side); stroke-width: 1.5 }
text { fill: var(--foreground); font-size: 13px; text-anchor: middle }
text.count { font-size: 28px; font-weight: 650 }

.overlap-bar { display: flex; height: .85rem; min-width: 6rem; overflow: hidden; border: 1px solid var(--input); border-radius: 4px; print-color-adjust: exact }
.overlap-bar > span, i { flex-basis: 0; background: var(--side) }
:is(span, i).both { background: var(--foreground) }
:is(span, i).missed { background: repeating-linear-gradient(135deg, var(--input) 0 1px, transparent 1px 5px) }

.overlap-key { display: flex; flex-wrap: wrap; gap: 0 1rem; font-size: .875rem }
.overlap-key i { display: inline-block; width: .8em; height: .8em; margin-inline-end: .35em; border: 1px solid var(--input); border-radius: 2px; print-color-adjust: exact }
