.finding-title { display: flex; align-items: baseline; gap: .5rem; font-size: 1rem; font-weight: 600; line-height: 1.35 }
.facts { display: flex; flex-wrap: wrap; align-items: center; gap: .25rem .5rem; color: var(--muted-foreground); font-size: .875rem }
dl { display: grid; grid-template-columns: 3.2rem 1fr; gap: .1rem .5rem; margin: 0; font-size: .875rem }
dl:empty { display: none }
dt { color: var(--muted-foreground); font-weight: 400 }
dt, dd { margin: 0 }
.details { font-size: .925rem }

/* It's raised above a label that covers the card. */
.screenshot { position: relative; justify-self: start }
.screenshot > img { display: block; max-width: min(100%, 20rem); max-height: 9rem; border: 1px solid var(--border); border-radius: var(--radius) }

/* So are a barrier's findings. */
details { position: relative; margin: 0; padding: 0; border: 0 }
summary { padding-block: .2rem; font-size: .875rem; font-weight: 500 }
details > .finding { margin-top: .5rem; padding: .2rem 0 .2rem .75rem; border-inline-start: 2px solid var(--border) }
