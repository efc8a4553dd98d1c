.warning-dialog { width: 30rem; overflow-wrap: anywhere }
.warning-dialog[open] { display: grid; gap: .9rem }
.warning-dialog > :global(*) { margin: 0 }
.harmless { display: flex; gap: .5rem; align-items: center; padding: .7rem .9rem; border-radius: var(--radius); background: var(--covered-tint); color: var(--covered) }
.losses, .gains, .unconfirmed { padding: .8rem .9rem; border-radius: var(--radius) }
.losses { background: var(--missing-tint) }
.losses strong { color: var(--missing) }
.gains { background: var(--covered-tint) }
.gains strong { color: var(--covered) }
.unconfirmed { border: 1px dashed var(--muted-foreground) }
ul { display: grid; grid-template-columns: 1fr 1fr; gap: .25rem 1rem; max-height: 40dvh; margin: .5rem 0 0; padding: 0; overflow-y: auto; list-style: none }
.swapped { display: grid; grid-template-columns: 1fr 1fr; gap: 1rem }
.swapped dt { color: var(--muted-foreground); font-size: .85rem }
.swapped dd { margin: 0 }
.swapped code { white-space: nowrap }
.answers { display: flex; gap: .5rem; justify-content: end }
.checking { outline: 0 }
