h2 { overflow-wrap: anywhere }
h3 { margin: .6rem .5rem .2rem; padding-top: .6rem; border-top: 1px solid var(--border); color: var(--muted-foreground); font-size: .85rem }
.choice { display: grid; flex: 1; grid-template-columns: 1fr auto; gap: 0 1rem; min-width: 0; padding-block: .2rem; overflow-wrap: anywhere; white-space: normal }
.choice > * { grid-column: 1 }
.choice > .effect { grid-area: 1 / 2 / span 2; align-self: center; font-weight: 650; font-variant-numeric: tabular-nums }
code { white-space: nowrap }
.up { color: var(--covered) }
.down, .lost { color: var(--missing) }
