.offer-table { flex: 0 1 auto; min-height: 0; margin: 0; padding: 0; border: 1px solid var(--border); border-radius: var(--radius); font-size: .875rem }
.offer-table :global(td) { height: auto; padding-block: .3rem; cursor: pointer }
.offer-table :global(tbody tr) { isolation: isolate }
.offer-table :global(tr[aria-current]) { --row-background: var(--cursor) }
.offer-table :global(tr[aria-current] td:first-child) { box-shadow: inset 3px 0 var(--primary) }
.offer-table :global(:is(td, th):first-child) { padding-inline-start: .9rem }
.title { display: flex; gap: .6rem; align-items: center }
/* The row's link covers the whole row, and would take the checkbox's clicks. */
.title input { position: relative; z-index: 1; flex: none; margin: 0 }
.occasion { display: block; flex: 0 1 auto; min-width: 0; max-width: 100%; overflow: clip; outline: 0; font-weight: 550; text-overflow: ellipsis; white-space: nowrap }
.gain { display: inline-flex; gap: .5rem; align-items: center; color: var(--muted-foreground) }
.gain b { min-width: 1.9rem; border-radius: .3rem; background: var(--missing); color: var(--card); text-align: center }
.only-chance { display: inline-flex; gap: .2rem; align-items: center; color: var(--missing) }
.only-chance :global(svg) { width: .8rem; height: .8rem; fill: currentColor }

@media (max-width: 40rem) {
  .offer-table :global(tr) { padding: .25rem .6rem .25rem 0 }
  .offer-table :global(td:first-child) { flex: 1 1 0; min-width: 0 }
}
