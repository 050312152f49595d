.sides { display: grid; grid-template-columns: repeat(auto-fit, minmax(min(18rem, 100%), 1fr)); gap: 1.25rem }
.choices { min-width: 0; border: 0 }
.choices > legend { margin-bottom: .5rem; color: var(--side); font-size: 1rem; font-weight: 650 }
.choices > .finding { position: relative }
.choices > .finding:has(:checked) { border-color: var(--side); box-shadow: 0 0 0 1px var(--side) }
.choices label { display: flex; align-items: start; gap: .6rem; cursor: pointer }
.choices label::after { content: ""; position: absolute; inset: 0 }

/* The bar stays in view, and a focused finding is kept clear of it, so its words don't wrap. */
.pair-bar { position: sticky; bottom: calc(var(--bottom-bar) + .75rem); display: grid; grid-template-columns: 1fr auto 1fr; align-items: center; gap: .4rem 1rem; padding: .6rem 1rem; border-color: var(--ring); background: var(--selected); box-shadow: 0 4px 18px rgb(0 0 0 / .16) }
.pair-bar > p { min-width: 0; margin: 0 }
.pair-bar > p, .pair-bar :global(.title) { overflow: hidden; text-overflow: ellipsis; white-space: nowrap }
.choices :global(*) { scroll-margin-bottom: var(--pair-bar, 6rem) }

@media (width < 40rem) {
  .choices { --pair-bar: 10rem }
  .pair-bar { grid-template-columns: 1fr }
  .pair-bar > button { order: 1 }
}

/* When the page is zoomed far in, a bar that stayed in view would cover most of it. */
@media (height < 30rem) {
  .choices { --pair-bar: 0px }
  .pair-bar { position: static }
}
