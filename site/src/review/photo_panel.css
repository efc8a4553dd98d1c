/* Its height is fixed, so that the table doesn't jump as the cursor moves. */
.panel { display: flex; flex: none; flex-direction: column; height: min(19.5rem, 46dvh); border: 1px solid var(--border); border-radius: var(--radius); background: var(--card); box-shadow: 0 -2px 14px #0001; outline: 0 }
header, footer { display: flex; flex-wrap: wrap; gap: .4rem .75rem; align-items: center; padding: .55rem .9rem }
header { border-bottom: 1px solid var(--border) }
header > div { flex: 1 1 16rem; min-width: 0; overflow-wrap: anywhere }
footer { padding-block: .3rem; border-top: 1px solid var(--border); font-size: .85rem }
footer label { font-size: inherit; font-weight: 400 }
.legend { margin-inline-start: auto; color: var(--muted-foreground) }
h2 { margin: 0; font-size: 1.3rem }
.origin { margin: 0; color: var(--muted-foreground); font-size: .85rem }

.names { flex: 1; margin: 0; padding: 0; overflow-y: auto; list-style: none; font-size: .875rem }
.names li { display: flex; gap: .25rem; align-items: center; min-height: 2.5rem; padding: .2rem .5rem .2rem .9rem }
.names li[aria-current] { background: var(--cursor); box-shadow: inset 3px 0 var(--primary) }
/* A hidden hint keeps its room, so that a button doesn't move as it's pressed. */
.names li:not([aria-current]) :global(.key) { visibility: hidden }
.names li:not([aria-current]) .suggestion :global(.key) { visibility: visible; opacity: .3 }
.typed { flex: 0 0 9.5rem; overflow-wrap: anywhere }
.choices { display: flex; flex: 1; flex-wrap: wrap; gap: .3rem }
.suggestion { font-weight: 400 }
.suggestion.weak { border-style: dashed; background: none; box-shadow: none }
.confirmed { display: inline-flex; gap: .35rem; align-items: center }
.confirmed :global(svg) { color: var(--covered) }

@media (max-width: 56rem) {
  .panel { height: auto }
  header > div { flex-basis: 100% }
  .names li { flex-wrap: wrap; border-bottom: 1px solid var(--border) }
  .typed { flex: 1 }
  .choices { flex-basis: 100%; order: 1; padding-bottom: .3rem }
}
