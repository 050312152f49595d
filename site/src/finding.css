.finding-title { display: flex; align-items: baseline; gap: .5rem; font-size: 1rem; font-weight: 600; line-height: 1.35 }
.facts { display: flex; flex-wrap: wrap; align-items: center; gap: .25rem .5rem; color: var(--muted-foreground); font-size: .875rem }
dl { display: grid; grid-template-columns: 3.2rem 1fr; gap: .1rem .5rem; margin: 0; font-size: .875rem }
dl:empty { display: none }
dt { color: var(--muted-foreground); font-weight: 400 }
dt, dd { margin: 0 }
.details { font-size: .925rem }
