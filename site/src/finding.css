.finding-title { display: flex; align-items: baseline; gap: .5rem; font-size: 1rem; font-weight: 600; line-height: 1.35 }
.facts { display: flex; flex-wrap: wrap; align-items: center; gap: .25rem .5rem; color: var(--muted-foreground); font-size: .875rem }
dl { display: grid; grid-template-columns: 3.2rem 1fr; gap: .1rem .5rem; margin: 0; font-size: .875rem }
dl:empty { display: none }
dt { color: var(--muted-foreground); font-weight: 400 }
dt, dd { margin: 0 }
.details { font-size: .925rem }

/* It's raised above a label that covers the card. */
.screenshot { position: relative; justify-self: start }
.screenshot > img { display: block; max-width: min(100%, 20rem); max-height: 9rem; border: 1px solid var(--border); border-radius: var(--radius) }
