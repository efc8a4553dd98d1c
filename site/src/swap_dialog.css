.gains, .unconfirmed { padding: .8rem .9rem; border-radius: var(--radius) }
.gains { background: var(--covered-tint) }
.gains strong { color: var(--covered) }
.unconfirmed { border: 1px dashed var(--muted-foreground) }
.swapped { display: grid; grid-template-columns: 1fr 1fr; gap: 1rem }
.swapped dt { color: var(--muted-foreground); font-size: .85rem }
.swapped dd { margin: 0 }
.swapped code { white-space: nowrap }
